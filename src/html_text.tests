fn lines(source: Str) -> List<Text> {
  visible_text(source).lines().filter(line => not line.is_blank()).map(line => "{line.trim()}")
}

test "blocks are lines, and inline tags don't split words" {
  expect lines("<h1>Out for\ndeli<b>very</b></h1><p>Tom &amp; Ann<br>Leeds</p>")
    == ["Out for delivery", "Tom & Ann", "Leeds"]
  expect lines("<pre>a\nb</pre>") == ["a", "b"]
}

test "a row is one line" {
  expect lines("<table><tr><td>a</td><td>b</td></tr><tr><td>c<td>d</table>")
    == ["| a | b", "| c | d"]
}

test "what the reader can't see is left out" {
  source = """
    <title>Delivered</title><style>.delivered \{}</style><!-- delivered -->
    <div style="display: none"><div>Delivered</div>Delivered</div>
    <img hidden alt="Delivered"><p>In transit</p>
    """
  expect lines(source) == ["In transit"]
}

test "a hidden cell with no end tag doesn't hide the next row" {
  expect lines("<table><tr><td>a<td hidden>x<tr><td>b</table>") == ["| a", "| b"]
}
