// Why two readouts with resized strips clash exactly when `would_clash` says that they would.

part of strips

proof fn clash_as_foreseen(
  new_a: Readout,
  new_b: Readout,
  a: Readout,
  b: Readout,
  width: Position,
) {
  require every raw: Pixel { owns(new_a, raw) == would_own(a, width, raw) }
  require every raw: Pixel { owns(new_b, raw) == would_own(b, width, raw) }
  claim share_raw_pixel(new_a, new_b) == would_clash(a, b, width)
}
