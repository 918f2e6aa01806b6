// The filter's keys, and the line in which it's typed.
part of view

import ./tree { Filter }

fn filter_keys(edit screen: Screen, records: Catalog) {
  filter = screen.app.outline.filter
  if ui.is_pressed(:char('/')) {
    screen.is_typing_filter = true
    ui.focus("filter")  // The line may be open already, if the user left it by Tab.
  }

  if ui.is_pressed(:char('l')) {
    screen.app.set_filter(records, Filter { ..filter, only_lost: not filter.only_lost })
  }

  if is_site_key_pressed('r', edit screen, records) {
    screen.app.set_filter(records, Filter { ..filter, only_dependent: not filter.only_dependent })
  }

  if filter.is_on() and ui.is_pressed(:escape) { screen.app.set_filter(records, Filter {}) }
}

fn filter_input(edit screen: Screen, records: Catalog) {
  var filter = screen.app.outline.filter
  ui.component("filter line", () => ui.row(gap: 1, () => {
    ui.label("Filter:", style: strong)
    ui.autofocus("filter")
    if ui.text_input("filter", edit filter.text, placeholder: "part of a path") {
      screen.is_typing_filter = false
    }

    if ui.is_pressed(:escape) { (filter.text, screen.is_typing_filter) = ("", false) }
    ui.label("enter keep  escape clear", style: muted)
  }))

  if filter != screen.app.outline.filter { screen.app.set_filter(records, filter) }
}

fn filter_title(filter: Filter) -> Text {
  matching: Text = if filter.text.is_blank() { "" } else { " matching \"{filter.text}\"" }
  match (filter.only_lost, filter.only_dependent) {
    (false, false) => "Records{matching}"
    (true, false) => "Lost records{matching}"
    (false, true) => "Records{matching} that depend on a site"
    (true, true) => "Records{matching} that are lost or depend on a site"
  }
}
