// A data table whose rows all show, in the order that they're given. On a phone it drops some
// columns instead of becoming cards, since its figures are read by comparing down a column.
import fields
import extra/data_table { Column, Query }

pub fn column(field: Str, label: Str, numeric: Bool = false, is_extra: Bool = false) -> Column {
  cell_class: HtmlName = if is_extra { "wide-only" } else if numeric { "figures" } else { "wrap" }
  data_table.column(field, label, numeric: numeric, cell_class: cell_class, has_data: false)
}

data Position { at: Int }

Position is fields.Fields

// This is more than a game's pairs or its boards.
const one_page = Query { page_size: 50 }

pub view Sheet<T: Owned + Copy>(
  rows: List<T>,
  columns: List<Column>,
  label: Str,
  empty: Str = "",
  content: view(T, Text),
) {
  live positions = List.filled_by(rows.size, at => Position { at })
  live table = data_table.table(@positions, position => "{position.at}", columns, one_page)

  if rows.is_empty() {
    <p class="empty">{empty}</p>
    return
  }
  <data_table.Table class="scoresheet" table={@table} label={label} cards={false}>
    // Table's own body uses its `cell` twice, which doesn't build if that calls `content`.
    view body() {
      for index, shown in @table.page key shown.id {
        <data_table.TableRow table={@table} index={index} row={shown}>
          view cell(position, field) {
            if rows.get(position.at) is some(row) { content(row, field) }
          }
        </data_table.TableRow>
      }
    }
    view header(_, shown) {
      <th
        scope="col"
        class.wide-only={shown.cell_class == "wide-only"}
        class.figures={shown.numeric}
      >
        <span class.sr-only={shown.is_actions}>{shown.label}</span>
      </th>
    }
  </data_table.Table>
}
