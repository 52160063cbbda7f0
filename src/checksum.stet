// Ends a file with a checksum, which shows accidental damage. It doesn't resist forgery.
import codec
import crc

pub type DamagedFile = empty | altered

pub DamagedFile is Shown {
  fn text(self) -> Text {
    match self {
      :empty => "the file is empty"
      :altered => "the file has been cut short or altered, or isn't a publication file"
    }
  }
}

const ending_size = ending_for("").size

fn ending_for(body: [u8]) -> Text { "\ncrc64 {codec.hex(crc.crc64(0, body).be_bytes())}\n" }

pub fn added_to(take body: Text) -> Text {
  body.add(ending_for(body))
  body
}

// Returns what comes before the checksum, if every byte is as it was written.
pub fn verified(file: [u8]) -> [u8] fails DamagedFile {
  if file.is_empty() { fail :empty }
  if file.size < ending_size { fail :altered }

  body = file[..file.size - ending_size]
  if not file.ends_with(ending_for(body)) { fail :altered }
  body
}
