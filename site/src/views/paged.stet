// Shows a long list a page at a time.
import extra/data_table/pagination { Pagination }

const page_size = 50

// `part` draws the entries from one position up to another. `name` is what they're called.
pub view Paged(name: Literal, count: Size, part: view(Size, Size)) {
  var chosen = 1
  live page_count = max(count.ceil_div(page_size), 1)

  // The list may have shrunk since that page was chosen.
  live page = min(@chosen, @page_count)

  fn turn_back_to_top(next: Int) {
    @chosen = next
    Window.scroll_into_view("pages-of-{name}")
  }

  if @page_count > 1 {
    <Pagination
      id="pages-of-{name}"
      label="Pages of {name}"
      page={@page}
      page_count={@page_count}
      on.change={@chosen = value}
    />
  }
  part((@page - 1) * page_size, min(@page * page_size, count))
  if @page_count > 1 {
    <Pagination
      label="More {name}"
      page={@page}
      page_count={@page_count}
      on.change={turn_back_to_top(value)}
    />
  }
}
