// An entry in the minute book, which records who did what.
import server/store

pub type Subject = gift(Text) | purchase(Text)

pub fn Subject.id(self) -> Str {
  match self {
    :gift(id) | :purchase(id) => id
  }
}

// An act's text goes on from its author's name, as in "made Ann a trustee". An outcome is what
// followed from one, as when a vote approves a purchase.
pub type Kind = act | outcome | comment

// It's worded when it's written, so that it still says what happened after a name or an amount
// changes.
pub data Minute {
  at: Moment,
  author_id: Text,
  text: Text,
  subjects: List<Subject> = [],  // The main one is first.
  kind: Kind = :act,
  author_name: Text? = none,  // An earlier release didn't save this.
}

pub data MinuteIndexes { subject: store.Index<Text> }

pub MinuteIndexes is store.Indexes<Text, Minute> {
  fn add_keys(edit self, _id: Text, minute: Minute) {
    for subject in minute.subjects { @subject.add(subject.id()) }
  }
}
