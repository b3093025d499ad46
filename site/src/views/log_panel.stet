// The search log that's open, being read or refused, and what became of its rows.
import icons { Icon }
import ../dashboard
import ../opener
import ../rules/log { RowCounts }
import ../rules/log_row { Column }
import ../rules/log_words { fault_text, refusal_text }

pub view LogPanel() {
  <section class="log-panel" aria-label="Search log">
    <div role="status">
      if opener.open.running {
        <p class="reading"><span class="spinner"></span><span>"Reading {opener.chosen}…"</span></p>
      }
    </div>
    if opener.refusal is some(refusal) {
      <div class="refusal">
        <p role="alert"><b>"{opener.chosen} wasn't opened. "</b>{refusal_text(refusal)}</p>
        if refusal is :nothing_used(counts) {
          <p class="counts">"{counts_text(counts)}."</p>
          <UnreadableRows counts={counts}/>
        }
      </div>
    }
    <div role="status">
      if dashboard.file is some(file) {
        <p class="open-file">
          <b><Icon name={icons.file_text}/>{file.name}</b>
          <span class="counts">
            "{counts_text(file.counts)}. Figures “a day” are over {file.log.dates.with_noun("date", "dates")}."
          </span>
        </p>
      }
    </div>
    if dashboard.file is some(file) { <UnreadableRows counts={file.counts}/> }
  </section>
}

fn counts_text(counts: RowCounts) -> Text {
  left_out = "{counts.out_of_range.with_commas()} out of range and {counts.unreadable.with_commas()} unreadable"
  "{counts.used.with_noun("row", "rows")} used, {left_out}"
}

view UnreadableRows(counts: RowCounts) {
  if counts.unreadable > 0 {
    <details class="unreadable" open>
      <summary>
        if counts.unreadable > counts.listed.size {
          "The first {counts.listed.size} unreadable rows"
        } else {
          "Unreadable rows"
        }
      </summary>
      <ul>
        for row in counts.listed key row.line {
          <li><b>"Line {row.line}: "</b>{fault_text(row.fault)}</li>
        }
      </ul>
    </details>
  }
}

pub view LogColumns() {
  <section class="chapter" id="log-columns">
    <hgroup>
      <h2>"The columns of a search log"</h2>
      <p>
        "A log is a UTF-8 CSV file of up to 50 MB and 50 routes, with a row for each search. Its header "
        "names these ten columns, in any order, and others are ignored. It never leaves this browser."
      </p>
    </hgroup>
    <div class="panel">
      <ul>
        for column in Column.all {
          <li><code>{column.name}</code>" is {column.form}."</li>
        }
      </ul>
      <p class="muted">
        "The final price includes bags, seats and exchange, which is what another currency added or "
        "took off. A row is out of range if it's 60 or more days out, or its quote is 1440 or more "
        "minutes old."
      </p>
    </div>
  </section>
}
