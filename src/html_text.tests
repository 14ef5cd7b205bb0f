fn lines(source: Str) -> List<Text> {
  visible_text(source).lines().filter(line => not line.is_blank()).map(line => "{line.trim()}")
}

test "blocks are lines, and inline tags don't split words" {
  expect lines("<h1>Out for\ndeli<b>very</b></h1><p>Tom &amp; Ann<br>Leeds</p>")
    == ["Out for delivery", "Tom & Ann", "Leeds"]
  expect lines("<pre>a\nb</pre>") == ["a", "b"]
}

test "a run of spaces is one, except in preformatted text" {
  expect lines("<b>12 </b>\r\n\t<b> 34</b>  56<pre>78  90</pre>") == ["12 34 56", "78  90"]
}

test "a row is one line" {
  expect lines("<table><tr><td>a</td><td>b</td></tr><tr><td>c<td>d</table>")
    == ["| a | b", "| c | d"]
}

test "what the reader can't see is left out" {
  source = """
    <title>Delivered</title><style>.delivered \{}</style><!-- delivered -->
    <div style="display: none"><div>Delivered</div>Delivered</div>
    <img hidden alt="Delivered"><p>In transit</p>
    """
  expect lines(source) == ["In transit"]
}

test "a hidden cell with no end tag doesn't hide the next row" {
  expect lines("<table><tr><td>a<td hidden>x<tr><td>b</table>") == ["| a", "| b"]
}

test "an end tag that HTML makes optional changes nothing" {
  // The # stands where the tag would be.
  (name, source) = each(
    ("p", "<p hidden>x<br><b>x</b>#<p>a</p>"),
    ("p", "<p hidden>x#<div>a</div>"),
    ("p", "<div><p hidden>x#</div>a"),
    ("li", "<ul><li hidden>x<ul><li>x<li>x</ul>x#<li>a</ul>"),
    ("li", "<ul><li hidden><p>x#</ul>a"),
    ("dd", "<dl><dd hidden>x#<dt>a</dl>"),
    ("td", "<table><tr><td hidden><table><tr><td>x<td>x</table>x#<th>a</table>"),
    ("td", "<table><tr><td hidden>x</div>x#</tr></table>a"),
    ("tr", "<table><tr hidden><td>x<td>x#<tr><td>a</table>"),
    ("thead", "<table><thead hidden><tr><th>x#<tbody><tr><td>a</table>"),
  )
  shown = lines(source.replace("#", each("</{name}>", "")))
  expect shown.map(line => "{line.trim_prefix("| ")}") == ["a"]
}
