// Counts time in frames, which a hidden tab doesn't get, so that nothing happens unseen.
import ./clock { frame_time }

// `on.frame` is given how much of each frame counts as having been watched.
pub helper frame_counter(is_running: Bool, on.frame: Duration) {
  task count {
    run while is_running

    var last_frame = await Window.next_frame()
    loop {
      now = await Window.next_frame()
      on.frame(frame_time(now - last_frame))
      last_frame = now
    }
  }
}
