// If this fails, a job would be refused by its own checkpoint.
test "a style that's written out resolves to itself" (kind: ColumnType, shared: WrittenStyle) {
  style = resolve(kind, WrittenStyle {}, shared) catch _ { return }
  expect resolve(kind, WrittenStyle.of(style), WrittenStyle {}) == style
}
