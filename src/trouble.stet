// What can go wrong with a route's folder, and the words for it.

pub type Trouble =
  | no_route
  | in_use
  | damaged
  | missing_file(name: Text)
  | cut_short(Loss)
  | open_failed(reason: Text)
  | save_failed(Subject, Fate, reason: Text?)

pub type Loss = versions(first: Int, last: Int) | parking

// What was being saved.
pub type Subject = version(Size) | parking

pub table Fate | words: Str {
  not_saved    | "wasn't saved"
  in_doubt     | "may or may not have been saved"
  not_counted  | "was saved, but couldn't be counted"
}

pub fn Trouble.message(self) -> Text {
  match self {
    :no_route => "there is no route in that folder"
    :in_use => "another run is using that folder"
    :damaged => "the journal is damaged"
    :missing_file(name) => "the route's file {name} is missing"
    :cut_short(loss) => "the route's history was cut short: {loss.words()}"
    :open_failed(reason) => reason
    :save_failed(subject, fate, none) => "{subject.words()} {fate.words}"
    :save_failed(subject, fate, some(reason)) => "{subject.words()} {fate.words}: {reason}"
  }
}

fn Loss.words(self) -> Text {
  match self {
    :versions(first, last) if first == last => "version {last} is missing"
    :versions(first, last) => "versions {first} to {last} are missing"
    :parking => "a change to parked work is missing"
  }
}

fn Subject.words(self) -> Text {
  match self {
    :version(number) => "version {number}"
    :parking => "the change to parked work"
  }
}
