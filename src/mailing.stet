// What all of the forum's mail has in common. account_mail.stet, match_mail.stet and
// reply_mail.stet each send one kind, and the kinds differ in these ways:
//
//   Mail about    Comes from         After a 550 or 552          After a 554
//   an account    the bare address   is given up                 is tried again in minutes
//   new matches   the forum's name   waits for the next round    is tried again in minutes
//   a reply       the forum's name   waits for a day             waits for a day
import calls
import error
import logging
import settings
import smtp
import web
import server/jobs
import server/mail
import server/members

pub data Letter { subject: Text, text: Text }

// Mail about an account has no name on it, which is how Stet's own library sends such mail.
pub table Sender | shown_as: Str {
  bare_address   | ""
  forum_name     | "Queries That Wait for Cousins"
}

// Start a link with `site_url`, as in "{site_url}/queries/{number}", which escapes the values.
pub type Mailer { relay: mail.Relay, address: smtp.Address, pub readonly site_url: Href }

// Offers a mail to the relay once. The relay may be slow, so `is_still_wanted` is asked at the last
// moment, and if it says no, the mail is dropped and the verdict is to try again.
pub fn Mailer.try_send(
  self,
  sender: Sender,
  to: smtp.Address,
  letter: Letter,
  is_still_wanted: fn() -> Bool fails error.Error,
) -> error.Verdict<Text> {
  message = smtp.Mail {
    sender: smtp.Mailbox { name: sender.shown_as, address: @address },
    to: [smtp.Mailbox { name: "", address: to }],
    subject: letter.subject,
    text: letter.text,
  }

  mail.try_send_smtp_if(@relay, "", message, is_still_wanted)
}

// If there's no such address, this gives up the job that called it.
pub fn address_of(member: members.Member) -> smtp.Address {
  smtp.Address.parse_international(member.name)
    else fail jobs.give_up(error.other("the member's address can't be mailed"))
}

// ## Refusals

// The relay has said that the address or the message is bad, as with 550 or 552.
pub fn final_refusal_in(verdict: error.Verdict<Text>) -> error.Error? {
  if verdict is :give_up(refusal, _) { refusal } else { none }
}

// This also finds a refusal such as 554. Only its wording tells that from a deferral such as 451,
// which is an outage.
pub fn any_refusal_in(verdict: error.Verdict<Text>) -> error.Error? {
  match verdict {
    :retry(refusal) if "{refusal.reason}".starts_with("the mail was refused") => refusal
    else => final_refusal_in(verdict)
  }
}

// ## Settings
// - SMTP: the mail relay's HOST:PORT. It has to offer TLS, unless it needs no login and has a local
//   address, such as 10.0.0.5 or mail.internal. To print each mail instead, on your own machine,
//   set it to log. `stet run` does that by itself if none of these is set.
// - SMTP_LOGIN: user:password@HOST, if the relay needs a login.
// - MAIL_FROM: the sender's address.
// - SITE_URL: where a mail's links lead, such as https://forum.example.com.

// Runs a task that sends mail. If a setting is wrong, the mail waits in its queue for a restart.
pub fn if_set_up(send_all: fn(Mailer)) {
  mailer = read_settings() catch _ { return }
  send_all(mailer)
}

pub fn warn_unless_set_up() {
  _ = read_settings() catch e {
    logging.warn("nobody can join, be invited or reset a password, since mail can't be sent: {e}")
    return
  }
}

// Keeps someone from waiting for a mail that can't come.
pub fn check_can_send() {
  _ = read_settings() catch _ { fail calls.forbidden("This site can't send email yet.") }
}

// Fails if a setting is missing or wrong, with a message that names it.
fn read_settings() -> Mailer {
  relay = relay_from_settings()
  sender = Env.get("MAIL_FROM") else if prints_mail() { "app@example.com" } else { "" }
  address = smtp.Address.parse(sender)
    else fail error.new(500, "mail: set MAIL_FROM to the sender's address, such as app@example.com")

  Mailer { relay, address, site_url: site_url_from_settings() }
}

fn site_url_from_settings() -> Href {
  url = settings.url("SITE_URL") catch invalid { fail error.other("mail: {invalid}") }
  if url is some(public_url) { return "{public_url}" }
  if not prints_mail() {
    fail error.new(500, "mail: set SITE_URL to this app's address, for links in mail")
  }

  port = settings.port("PORT") catch invalid { fail error.other("mail: {invalid}") }
  base: Text = "http://127.0.0.1:{port else 8080}"
  web.join_url(base, "/")
}

fn prints_mail() -> Bool { has_no_settings() or Env.get("SMTP") == "log" }

fn has_no_settings() -> Bool {
  not (settings.has("SMTP")
    or settings.has("SMTP_LOGIN")
    or settings.has("MAIL_FROM")
    or settings.has("SITE_URL"))
}

fn relay_from_settings() -> mail.Relay {
  if has_no_settings() { return mail.log_relay("SMTP") }
  if settings.has("SMTP_LOGIN") { return mail.relay("SMTP").with_login_from_env("SMTP_LOGIN") }

  // relay_plain fails for a relay on any other machine.
  mail.relay_plain("SMTP") catch _ { mail.relay("SMTP") }
}
