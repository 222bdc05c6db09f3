// The table of papers.
import time { Date }
import server/store
import ./paper { Paper }

// A paper's key is its id, so they're in the order in which they were submitted.
pub type Papers = store.Table<Text, Paper, store.InMemory, PaperIndexes>

pub data PaperIndexes {
  fund: store.Index<Text>,
  status: store.Index<Text>,
  submitted: store.Index<(Text, Text, Date)>,  // by fund, kind and day, for the quota
}

pub PaperIndexes is store.Indexes<Text, Paper> {
  fn add_keys(edit self, _id: Text, paper: Paper) {
    @fund.add(paper.fund)
    @status.add(paper.status().name)
    @submitted.add(quota_key(paper))
  }
}

fn quota_key(paper: Paper) -> (Text, Text, Date) {
  (paper.fund, paper.content.kind().name, time.date(paper.submitted.at))
}

// Whether the fund may submit one more paper of this kind today.
pub fn has_room_for(papers: Papers, paper: Paper) -> Bool {
  papers.count_by(it => it.submitted, quota_key(paper)) < paper.content.kind().daily_quota
}
