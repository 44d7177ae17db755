// Follows the window's shape, so that the tables can be arranged to suit it.
import ./room/floor_plan { Shape }

pub var shape = measure()

task follow_window {
  loop {
    await Window.wait_for(["resize"])
    @shape = measure()
  }
}

fn measure() -> Shape {
  (width, height) = Window.size()
  if width < height { :tall } else { :wide }
}
