// Turns an HTML body into the text that its reader sees.
import html
import html/appearance

// An element whose contents aren't shown. `inside` counts the elements that are open in it.
data Hidden { name: Text, inside: Map<Text, Int> = Map() }

fn Hidden.has_open(self, name: Str) -> Bool { (@inside.get(name) else 0) > 0 }

// Takes in a token, and says whether the element ends with it or just before it.
fn Hidden.ends_at(edit self, token: html.Token) -> Bool {
  match token {
    :start(tag) if @is_ended_by(tag.name, is_start: true) => return true
    :start(tag) => @inside.increment(tag.name)
    :end(name) if @is_ended_by(name, is_start: false) => return true
    :end(name) if @has_open(name) => @inside.get_or_insert(name, 0) -= 1
    :end(name) => return name == @name
    :text(_) | :comment(_) => {}
  }

  false
}

// Some elements need no end tag, since the next of their kind ends them, and so does their parent's
// end.
fn Hidden.is_ended_by(self, tag: Str, is_start: Bool) -> Bool {
  is_table_part = tag is "thead" | "tbody" | "tfoot" or (tag == "table" and not is_start)
  match @name {
    "p" => appearance.separates_words(tag) and not html.is_void(tag)
    "li" => not (@has_open("ul") or @has_open("ol"))
      and if is_start { tag == "li" } else { tag is "ul" | "ol" }
    "dt" | "dd" => not @has_open("dl") and if is_start { tag is "dt" | "dd" } else { tag == "dl" }
    "td" | "th" => not @has_open("table") and (is_table_part or tag is "tr" | "td" | "th")
    "tr" => not @has_open("table") and (is_table_part or tag == "tr")
    "thead" | "tbody" | "tfoot" => not @has_open("table") and is_table_part
    else => false
  }
}

// Each block gets a paragraph of its own. A table's row is one line, with | before each cell.
pub fn visible_text(source: Str) -> Text {
  var text = "", hidden: Hidden? = none, preformatted = false
  for token in html.tokenizer(source) {
    if edit hidden is some(element) {
      if not element.ends_at(token) { continue }
      is_own_end = token is :end(name) and name == element.name
      hidden = none
      if is_own_end { continue }
    }

    match token {
      :start(tag) if hides_contents(tag) => hidden = Hidden { name: tag.name }
      :start(tag) => {
        if tag.name == "pre" { preformatted = true }
        text.add(separator(tag.name))
      }
      :end(name) => {
        if name == "pre" { preformatted = false }
        if name is not "td" | "th" | "br" { text.add(separator(name)) }
      }
      :text(run) if preformatted => text.add(run)
      :text(run) => add_flowing(edit text, run)
      :comment(_) => {}
    }
  }

  text
}

const breaks_and_tabs = ascii_set("\t\r\n")

// A reader sees a run of spaces as one, so it mustn't pass for the gap between two columns.
fn add_flowing(edit text: Text, run: Str) {
  for at, line in run.split_in(breaks_and_tabs) {
    if at > 0 and not text.ends_with(" ") { text.push(' ') }
    var rest = if text.ends_with(" ") { line.trim_start() } else { line }
    while rest.cut_text("  ") is (before, some(after)) {
      text.add("{before} ")
      rest = after.trim_start()
    }

    text.add(rest)
  }
}

fn hides_contents(tag: html.Tag) -> Bool {
  if html.is_void(tag.name) or tag.is_self_closing { return false }
  if tag.name is "script" | "style" | "title" | "template" { return true }
  style = appearance.read_style(tag.get("style") else "", tag.get("hidden"))
  style.is_displayed == false or style.is_invisible
}

fn separator(tag_name: Str) -> Str {
  match tag_name {
    "br" => "\n"
    "td" | "th" => " | "
    else => if appearance.separates_words(tag_name) { "\n\n" } else { "" }
  }
}
