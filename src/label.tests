import ./support/fixtures { noon, saved_row }

// A late label, as it was saved before `entered` and `labelled_at` had those names.
const saved_label = """
  8b4905060fc933e43796613e8378a5fab42cc023e68df0416143526564417201e082ad42bf981e00809828176506
  4d617474656e64616e743a616e6ee000e01c0060d71d141e00a82221126506
  """

test "a late label that an earlier release saved keeps both of its times" {
  label = saved_row<Label>(saved_label)
  expect label.entered == Step { at: noon, by: "attendant:ann" } and label.labelled_at == noon - 6h
}
