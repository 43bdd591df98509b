// Whether the page is being laid out for paper.

pub var is_on = false

task notice_start {
  loop {
    await Window.wait_for(["beforeprint"])
    @is_on = true
  }
}

task notice_end {
  loop {
    await Window.wait_for(["afterprint"])
    @is_on = false
  }
}

// The page isn't redrawn during its own call to print, so it has to be ready before that.
pub action start() {
  skip if running

  @is_on = true
  await next_draw()
  Window.print()
}
