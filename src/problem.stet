import ./legacy { Verdict }
import ./obstacles { Obstacle }

// Why either kind of run saved no file for an article.
pub type Problem =
  | unreadable(reason: Text)
  | inexpressible(List<Obstacle>)
  | not_read_back(Verdict)  // Only a bug in the writer leads here.
  | unsaved(reason: Text)
