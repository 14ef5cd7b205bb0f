import time

fn decoded(source: Str, received_at: Moment? = none) -> Email {
  berlin = zone.parse_posix("CET-1") else panic("that's a rule for a zone")
  decode(mbox.Message { bytes: copy source.bytes, received_at }, berlin)
}

test "the header and body are decoded" {
  source = """
    From: "Post" <Track@Post.example>
    Subject: =?utf-8?q?Gr=C3=BC=C3=9Fe?=
    Date: Tue, 5 Jan 2027 10:00:00 -0500
    Content-Type: text/plain; charset=iso-8859-1
    Content-Transfer-Encoding: quoted-printable

    Deli=
    vered in K=F6ln
    """
  expect decoded(source) == Email {
    sender: "post.example",
    subject: "Grüße",
    sent: time.parse("2027-01-05T15:00:00Z"),
    offset: -5h,
    bodies: ["Delivered in Köln"],
    damage: none,
  }
}

test "a date with no zone is local, and a bad one gives way to the time of arrival" {
  arrival = time.parse("2027-01-06T00:00:00Z")
  expect decoded("Date: 5 Jan 2027 10:00\n\n", arrival).sent == time.parse("2027-01-05T09:00:00Z")
  expect decoded("Date: soon\n\n", arrival).sent == arrival
  expect decoded("Subject: x\n\n").sent is none
}

const both_versions = """
  Content-Type: multipart/alternative; boundary=b

  --b

  Plain
  --b
  Content-Type: text/html
  Content-Transfer-Encoding: base64

  PGI+UmljaDwvYj4=
  --b--
  """

test "both versions of a body are kept" {
  expect decoded(both_versions).bodies == ["Plain", "Rich"]
}

test "an email that's cut short is marked" {
  expect decoded(both_versions.trim_suffix("--b--")).damage == :missing_final_boundary
}
