// Decodes the parts of an email that the rest of the program reads.
import zone { Zone }
import extra/mbox
import extra/mime
import ./html_text
import ./local_time

pub data Email {
  sender: Text,  // The domain of the From address, such as ups.com, or "" if there's none.
  subject: Text,
  sent: Moment?,
  offset: Duration? = none,  // The Date header's, from UTC.
  bodies: List<Text>,        // Versions of the same text. The plain one is first.
  damage: mime.RecoverableError?,
}

pub fn decode(message: mbox.Message, local: Zone) -> Email {
  (root, errors) = mime.parse(message.bytes, mime.Limits {})
  var bodies = ["text/plain", "text/html"].map(kind => body_text(root, kind))
  bodies.dedup()
  date = zone.parse_email_date(root.headers.get_text("date") else "")
  Email {
    sender: sender_domain(root.headers),
    subject: root.headers.get_text("subject") else "",
    sent: date.map(parsed => local_time.settled(parsed.moment_in(local))) else message.received_at,
    offset: date?.offset.map(seconds => 1s * seconds),
    bodies,
    damage: errors.first(),
  }
}

fn sender_domain(headers: mime.Headers) -> Text {
  mailboxes = mime.parse_mailboxes_lossy(headers.get("from") else return "")
  mailbox = mailboxes.first() else return ""
  (_, some(domain)) = mailbox.address.cut_last('@') else return ""
  domain.lower_ascii()
}

fn body_text(root: mime.Part, preferred: Str) -> Text {
  root.body_parts(preferred)
    .map(part => {
      text = part.text_lossy()
      if part.headers.content_type() == "text/html" { html_text.visible_text(text) } else { text }
    })
    .join("\n\n")
}
