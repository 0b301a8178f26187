// How shapes, thicknesses and samples are named.

// A sample's folder and its STL file are named after it, and a disk allows 255 bytes for a name.
pub const max_sample_name_size = 250

// With no underscores or capitals in a shape's name or a thickness's, two samples can't get the
// same folder, even on a disk that ignores case.
pub fn is_name(text: Str) -> Bool {
  not text.is_empty() and text.bytes.all(byte => byte is 'a'..='z' | '0'..='9' | '-')
}

pub data SampleName { shape: Text, thickness: Text }

pub SampleName is Shown {
  fn text(self) -> Text {
    // A sample's folder and its verdict say which shape and thickness it has.
    claim result == "{@shape}_{@thickness}"

    "{@shape}_{@thickness}"
  }
}

// For a label that hasn't room for it on one line.
pub fn SampleName.on_two_lines(self) -> List<Text> { ["{@shape}_", @thickness] }
