// Turns an HTML body into the text that its reader sees.
import html
import html/appearance

// An element whose contents aren't shown. `depth` counts the open elements that have its name.
data Hidden { name: Text, depth: Int }

// Each block gets a paragraph of its own. A table's row is one line, with | before each cell.
pub fn visible_text(source: Str) -> Text {
  var text = "", hidden: Hidden? = none, preformatted = false
  for token in html.tokenizer(source) {
    if edit hidden is some(element) {
      if token is :start(tag) and tag.name == element.name { element.depth += 1 }
      if token is :end(name) and name == element.name { element.depth -= 1 }
      if element.depth == 0 { hidden = none }
      continue
    }

    match token {
      :start(tag) if hides_contents(tag) => hidden = Hidden { name: tag.name, depth: 1 }
      :start(tag) => {
        if tag.name == "pre" { preformatted = true }
        text.add(separator(tag.name))
      }
      :end(name) => {
        if name == "pre" { preformatted = false }
        if name is not "td" | "th" | "br" { text.add(separator(name)) }
      }
      :text(run) if preformatted => text.add(run)
      :text(run) => text.add(run.replace("\n", " "))
      :comment(_) => {}
    }
  }

  text
}

fn hides_contents(tag: html.Tag) -> Bool {
  if html.is_void(tag.name) or tag.is_self_closing { return false }
  if tag.name is "script" | "style" | "title" | "template" { return true }
  style = appearance.read_style(tag.get("style") else "", tag.get("hidden"))
  style.is_displayed == false or style.is_invisible
}

fn separator(tag_name: Str) -> Str {
  match tag_name {
    "br" => "\n"
    "td" | "th" => " | "
    else => if appearance.separates_words(tag_name) { "\n\n" } else { "" }
  }
}
