// A list that shows only its first few items, until the rest are asked for.
const shown_at_first = 8

// `list` draws the items that are shown, and `show_all` is the label of the button for the rest.
pub view ShortList<T>(items: [T], show_all: Str, list: view([T])) {
  var shows_all = false
  live shown = if @shows_all { items.size } else { min(items.size, shown_at_first) }

  list(items[..@shown])
  if @shown < items.size {
    <button on.click={@shows_all = true}>{show_all}</button>
  }
}
