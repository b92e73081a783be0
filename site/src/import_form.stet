// What both imports' screens share.
import calls { CallError }
import icons { Icon }
import uploads
import ../../src/spreadsheet { Findings }

// Takes a spreadsheet, has `fetch` get its preview, and draws that with `preview`. `children` says
// which columns are needed. What's pasted is a copy of the teacher's spreadsheet, with a whole
// class in it, so it isn't kept on the device as a draft is.
pub view ImportForm<T: Owned + Copy>(
  fetch: later fn(Text) -> T fails CallError,
  children: view(),
  preview: view(T),
) {
  var text = ""
  var is_unreadable = false

  // What's confirmed has to be what the teacher read. So this isn't a live query, and it's only
  // shown while the text is the one that it was made from.
  var previewed: (Text, T)? = none

  fn show_preview() {
    sent = copy @text
    @previewed = none
    found = await fetch(sent)
    @previewed = (sent, found)
  }

  fn choose(files: [File]) {
    file = files.first() else return
    contents = await Files.read_text(file)
    @is_unreadable = contents is none
    @text = contents else ""
    if not @is_unreadable { await show_preview() }
  }

  <form class="card" data-never-store="" on.submit={await show_preview()}>
    <p class="muted">children()</p>
    <label>
      "Cells from a spreadsheet"
      <textarea
        class="cells"
        value={edit @text}
        wrap="off"
        spellcheck="false"
        required
        on.input={@is_unreadable = false}
      ></textarea>
    </label>
    if @is_unreadable {
      <p class="alert danger" role="alert">
        "That file can't be read. In Excel, save it as “CSV UTF-8”, and choose it again."
      </p>
    }
    <div class="row">
      <button>"Preview"</button>
      <uploads.FileButton
        class="ghost"
        accept=".csv,text/csv"
        multiple={false}
        on.files={await choose(value)}
      >
        <Icon name={icons.upload}/>"Choose a CSV file"
      </uploads.FileButton>
    </div>
  </form>
  if @previewed is some((source, found)) and source == @text {
    <section class="stack">
      <h2>"Preview"</h2>
      preview(found)
    </section>
  }
}

pub view ConfirmButton(...button) {
  <div class="row"><button class="primary" ...>"Confirm import"</button></div>
}

pub view FindingLists(findings: Findings) {
  if not findings.problems.is_empty() {
    <div class="alert danger stack problems" role="alert">
      <b>
        "Nothing can be saved until {findings.problems.size.with_noun("problem is", "problems are")} mended"
      </b>
      <ul>
        for at, problem in findings.problems key at {
          <li>"Row {problem.row}: {problem.message}"</li>
        }
      </ul>
    </div>
  }
  if not findings.rows_left_out.is_empty() or not findings.columns_left_out.is_empty() {
    <div class="alert warning stack left-out">
      <b>"Left out"</b>
      <ul>
        if not findings.columns_left_out.is_empty() {
          <li>"Columns: {findings.columns_left_out.join("; ")}"</li>
        }
        for it in findings.rows_left_out key it.row {
          <li>"Row {it.row}, {it.address}: {it.reason}"</li>
        }
      </ul>
    </div>
  }
}
