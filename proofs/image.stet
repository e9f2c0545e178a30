// Why an image that was packed is accepted, and holds the layers that it was packed from.
part of image

// How many outputs the last of these layers has.
spec fn last_width(image: [u8], at: Int, count: Int, width: Int) -> Int {
  decreases count

  if count <= 0 or not has_layer(image, at) { return width }
  last_width(image, layer_end(image, at), count - 1, number_at(image, at + 2))
}
