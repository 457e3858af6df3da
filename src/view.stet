// The layout of the screen, and what each key does.
import extra/term_ui as ui
import ./app { App }
import ./chart
import ./styles

const page_size = 10

// This runs again after every key, so it changes the state only inside a handler.
pub fn show(edit state: App) {
  title_bar(state)
  chart.show(state)
  notice_line(state)
  browse(edit state)
}

fn title_bar(state: App) {
  flag_count = state.contents.flag_count()
  ui.row(gap: 2, padding: (1, 0), () => {
    ui.label("Patent Claim Tree", style: styles.accent)
    ui.label(state.path.display(), width: :fill)
    if flag_count > 0 { ui.label("! {flag_count} flagged", style: styles.warning) }
  })
}

fn notice_line(state: App) {
  notice = state.notice else return ui.label("")
  ui.text(notice.text, style: if notice.is_problem { styles.problem } else { styles.plain })
}

fn browse(edit state: App) {
  if rows_pressed(state.contents.tree.size()) is some(rows) { state.select(state.selected + rows) }
  if ui.is_pressed(:left) { state.select_example(state.selected_example - 1) }
  if ui.is_pressed(:right) { state.select_example(state.selected_example + 1) }
  if ui.is_pressed(:char('q')) { ui.quit() }
}

// Returns how far the user has asked to go in a list of `count` rows.
fn rows_pressed(count: Size) -> Int? {
  if ui.is_pressed(:up) or ui.is_pressed(:char('k')) { return -1 }
  if ui.is_pressed(:down) or ui.is_pressed(:char('j')) { return 1 }
  if ui.is_pressed(:page_up) { return -page_size }
  if ui.is_pressed(:page_down) { return page_size }
  if ui.is_pressed(:home) { return -count }
  if ui.is_pressed(:end) { return count }
  none
}
