// The mail that shows that an address is someone's: a code to join, and a link to choose a
// password.
import smtp
import unicode
import server/email_codes
import server/jobs
import server/password_reset
import ./mailing { Letter, Mailer }
import ./state { database }

// Sends the codes to join until the server stops.
pub fn send_codes(mailer: Mailer) {
  email_codes.send_codes(database, (address, code) => {
    text = "{code}\n\nEnter that code within an hour. {closing}"
    send(mailer, address, Letter { subject: "Your code to join", text })
  })
}

// Sends the links to choose a password until the server stops.
pub fn send_links(mailer: Mailer) {
  password_reset.send_codes(database, goes_to_name: true, (member, code) => {
    send(mailer, mailing.address_of(member), link_letter(mailer.site_url, code, member.invited))
  })
}

fn link_letter(site_url: Href, code: Str, is_invitation: Bool) -> Letter {
  // A browser doesn't send what follows the # to any server, so the code stays out of access logs.
  link: Href = "{site_url}/reset#{code}"
  limit = if is_invitation { "a week of being invited" } else { "an hour" }
  Letter {
    subject: if is_invitation { "You're invited" } else { "Reset your password" },
    text: "{link}\n\nTo choose a password, open that link within {limit}. {closing}",
  }
}

const closing = "If you didn't expect this email, ignore it.\n"

// If this fails, it's called again later.
fn send(mailer: Mailer, address: smtp.Address, letter: Letter) {
  // This is decided here, and not as the mail is asked for, so that a visitor can't tell.
  if is_disabled(address) { return }
  jobs.require_sent(mailer.try_send(:bare_address, address, letter, () => not is_disabled(address)))
}

// An account's name may spell its mailbox in another way, so it isn't looked up by that.
fn is_disabled(address: smtp.Address) -> Bool {
  wanted = mailbox_key(address)
  database.state().left_or_disabled.all().keys().any(id => {
    database.members().get(id) is some(member)
      and smtp.Address.parse_international(member.name) is some(own)
      and mailbox_key(own) == wanted
  })
}

fn mailbox_key(address: smtp.Address) -> Text {
  unicode.name_key(address.with_ascii_domain().as_str())
}
