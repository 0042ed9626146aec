// Lets other modules' tests see a pixel's ramp.
pub fn ramp_at(band: Canvas, x: Int, y: Int) -> Ramp? {
  band.spans[y - band.area.y].last_where(span => span.start <= x)?.ramp
}
