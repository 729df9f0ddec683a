// The mail that shows that an address is someone's: a code to join, and a link to choose a
// password.
import calls
import error
import logging
import smtp
import unicode
import server/email_codes
import server/jobs
import server/mail
import server/members
import server/password_reset
import ./mail_settings { Mailer }
import ./state

// Keeps someone from waiting for a mail that can't come.
pub fn check_can_send() {
  _ = read_settings() catch _ { fail calls.forbidden("This site can't send email yet.") }
}

fn read_settings() -> (Mailer, Href) { (mail_settings.mailer(), mail_settings.site_url()) }

// Sends the codes to join until the server stops. `send_links` logs what's wrong with the settings.
pub fn send_codes<D: email_codes.Database>(database: D) {
  (mailer, _) = read_settings() catch _ { return }
  email_codes.send_codes(database, (address, code) => {
    text = "{code}\n\nEnter that code within an hour. {closing}"
    send(mailer, address, "Your code to join", text)
  })
}

// If this fails, it's called again later.
fn send(mailer: Mailer, address: smtp.Address, subject: Str, text: Str) {
  // This is decided here, and not as the mail is asked for, so that a visitor can't tell. It's
  // decided again at the last moment, since the relay may be slow.
  if is_disabled(address) { return }
  message = smtp.Mail {
    sender: smtp.Mailbox { name: "", address: mailer.sender },
    to: [smtp.Mailbox { name: "", address }],
    subject,
    text,
  }

  verdict = mail.try_send_smtp_if(mailer.relay, "", message, () => not is_disabled(address))
  jobs.require_sent(verdict)
}

// An account's name may spell its mailbox in another way, so it isn't looked up by that.
fn is_disabled(address: smtp.Address) -> Bool {
  wanted = mailbox_key(address)
  state.database.state().former_members.all().keys().any(id => {
    state.database.members().get(id) is some(member)
      and smtp.Address.parse_international(member.name) is some(own)
      and mailbox_key(own) == wanted
  })
}

fn mailbox_key(address: smtp.Address) -> Text {
  unicode.name_key(address.with_ascii_domain().as_str())
}

// Sends the links to choose a password until the server stops.
pub fn send_links<D: members.Database>(database: D) {
  (mailer, site_url) = read_settings() catch e {
    logging.warn("nobody can join, be invited or reset a password, since mail can't be sent: {e}")
    return
  }

  password_reset.send_codes(database, goes_to_name: true, (member, code) => {
    address = smtp.Address.parse_international(member.name)
      else fail jobs.give_up(error.other("the member's address can't be mailed"))

    if member.invited {
      send(mailer, address, "You're invited", link_text(site_url, code, "a week of being invited"))
    } else {
      send(mailer, address, "Reset your password", link_text(site_url, code, "an hour"))
    }
  })
}

// A browser doesn't send what follows the # to any server, so the code stays out of access logs.
fn link_text(site_url: Href, code: Str, limit: Str) -> Text {
  link: Href = "{site_url}/reset#{code}"
  "{link}\n\nTo choose a password, open that link within {limit}. {closing}"
}

const closing = "If you didn't expect this email, ignore it.\n"
