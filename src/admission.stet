// Who may join: anyone, or only those who know the setting JOIN_CODE.
import settings
import sha256

// The field is private, so that no other module can read the code.
pub type Admission { code: settings.Secret? }

pub fn from_settings() -> Admission {
  // To `settings`, an empty variable is the same as none, which would let everyone in.
  is_set = Env.names().has("JOIN_CODE")
  code = settings.secret("JOIN_CODE")
  if is_set and code is none {
    fail settings.invalid("JOIN_CODE", "can't be empty. Leave it unset to let anyone join")
  }

  Admission { code }
}

pub fn Admission.admits(self, sent: List<u8>?) -> Bool {
  claim result
    == if @code is some(secret) {
      sent is some(bytes) and bytes == secret.expose().bytes
    } else {
      true
    }

  code = @code else return true
  sent is some(guess) and sha256.constant_time_eq(guess, code.expose())
}
