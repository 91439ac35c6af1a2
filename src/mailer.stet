// The settings for mail, which README.md lists.
import settings
import smtp
import server/config
import server/mail

pub fn sender() -> smtp.Address {
  smtp.Address.parse(Env.get("MAIL_FROM") else "")
    else fail config.invalid("MAIL_FROM", "it has to be the address that mail is sent from")
}

pub fn relay() -> mail.Relay {
  if settings.has("SMTP_LOGIN") { return mail.relay("SMTP").with_login_from_env("SMTP_LOGIN") }

  // Only a relay on this machine may do without TLS, and relay_plain refuses any other.
  mail.relay_plain("SMTP") catch _ { mail.relay("SMTP") }
}
