fn sections_of(pass: Int) -> List<Section> {
  List.filled_by(10, bar => position(Step(pass * 160 + bar * 16)).section())
}

const middle: List<Section> = [:verse, :verse, :verse, :verse, :chorus, :chorus, :chorus, :chorus]

expect sections_of(0) == [:count_in] + middle + [:study]
expect sections_of(3) == [:new_arm] + middle + [:study]
expect sections_of(6) == [:new_arm] + middle + [:ending]
expect position(195) == Position { pass: 1, bar: 2, tick: 3 }
