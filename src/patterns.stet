// The request patterns that an audit tries. Each is run from reset.
import ./reference { Requesters }
import ./replay { History }

pub type Pattern = script(file: Text, History)

pub fn Pattern.title(self) -> Text {
  match self {
    :script(file, _) => "the script {file}"
  }
}

pub fn Pattern.history(self, _requesters: Requesters) -> History {
  match self {
    :script(_, history) => history
  }
}
