import ./stage { Stage }

view Page() {
  <main class="dark">
    <header>
      <h1>"One " <span>"More "</span> <span>"Arm"</span></h1>
    </header>
    <div class="scene"><Stage/></div>
  </main>
}
