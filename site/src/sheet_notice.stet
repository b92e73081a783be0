// What's said under the grid. That's the grid's own news, unless the sheet has a notice to give.
import extra/data_table/grid
import ./sheet_rows { GridRow }

// `news` is what the grid was saying when the notice was given.
data Notice { text: Text, news: Text }

// A notice stays until the grid's news changes, or an edit begins.
pub helper notices(cursor: grid.cursor<GridRow>, is_asking: Bool) {
  var given: Notice? = none
  pub live text: Text? = @given?.text

  // The grid says that it has changed cells while the teacher is still being asked about them.
  pub live hides_news = @given is not none or is_asking

  task forget {
    restart on cursor.news, cursor.editing is none

    if cursor.editing is not none or @given?.news != cursor.news { clear() }
  }

  pub fn tell(message: Str) {
    @given = Notice { text: message, news: cursor.news }
    Window.scroll_into_view("sheet-notice")
  }

  // The grid then takes no keys until a cell is chosen.
  pub fn interrupt(message: Str) {
    tell(message)
    Window.focus("sheet-notice")
  }

  pub fn clear() { @given = none }
}

pub view NoticeLine(notice: notices) {
  if notice.text is some(text) {
    <p id="sheet-notice" class="alert warning" role="alert" tabindex="-1">{text}</p>
  }
}
