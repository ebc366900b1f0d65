part of report

proof fn fewer_steps_fall_short(steps: Int, edge: Int, scale: Int, places: Size) {
  require is_nearest(steps, edge, scale, places)
  claim every fewer: Int {
    if fewer < steps { excess(fewer, edge, scale, places) < 0 }
  }
}
