// What a mouse or a finger does. These go by place, as a hand does, and so find whatever is there.
import test_tabs { BoundingBox, BrowserTab, css }

pub data Spot { tab: BrowserTab, x: F64, y: F64 }

pub fn middle_of(tab: BrowserTab, box: BoundingBox) -> Spot {
  Spot { tab, x: box.x + box.width / 2.0, y: box.y + box.height / 2.0 }
}

pub fn spot(tab: BrowserTab, target: Str) -> Spot { middle_of(tab, tab.bounding_box(target)) }

pub fn Spot.hover(self) { @tab.point_at(css("main"), @x, @y) }

// The mouse goes down here, and comes up somewhere else.
pub fn Spot.slide_off(self, to: Spot) {
  @hover()
  @tab.pointer_down()
  to.hover()
  @tab.pointer_up()
}

// The finger stays down until `finger_up`.
pub fn Spot.land(self, finger: Int = 1) { @tab.finger_down(css("main"), @x, @y, finger: finger) }

pub fn Spot.tap(self) {
  @land()
  @tab.finger_up()
}
