// The run for --repair, which saves a repaired copy of each article in a folder.
import io
import ./article_files
import ./complaints
import ./jobs { Job }
import ./repair_file { RepairOutcome }

pub data RepairRow { job: Job, outcome: RepairOutcome }

// Fails only if one of the two folders can't be used, or they're the same.
pub fn repair_folder(articles: Path, out: Path) -> List<RepairRow> {
  claim never uses files except [files.read, io.make_folders, repair_file.repair]

  // No file that's already there is changed, since none of these calls can replace or remove one.
  claim never uses files except [files.read, io.make_folders, io.save_new, io.sync, io.sync_parent]

  // Each article gets a row, in order, whatever became of those before it.
  claim if fails { repair_file.repair never called }
  claim if succeeds {
    article_files.are_all_in(articles, result.map(row => row.job.file_name.bytes))
  }

  // An article is saved only to its own name in OUT, once the folders are known to differ, and not
  // if an article links to that file.
  claim before repair_file.repair(_) { io.is_same_file(articles, out) returned false }
  claim before repair_file.repair(job) { job.is_part_of(:repair, articles, out) }

  // A row holds what came of repairing its own article.
  claim if succeeds {
    every row in result {
      any repair_file.repair(job) returned outcome { job == row.job and outcome == row.outcome }
    }
  }

  // Whatever kept an article from being saved is passed on to the user.
  claim after repair_file.repair(_) returned :not_saved(problems) {
    any complaints.complain(_, told) returned _ { told == problems }
  }

  var rows = List<RepairRow>()
  for job in jobs.plan(:repair, articles, out) {
    outcome = repair_file.repair(job)
    if outcome is :not_saved(problems) { complaints.complain(job, problems) }
    rows.push(RepairRow { job, outcome })
  }

  rows
}
