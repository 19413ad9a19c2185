// The promises as a spreadsheet.
import csv
import ./rules/minutes { show }
import ./rules/outlook { Finding, Outlook }
import ./rules/system { SystemId }
import ./rules/verdict { Verdict }
import ./words

const headings: List<Text> = [
  "Department", "System", "Standing", "Promised back in", "Earliest return", "Time to trim",
  "Slowest chain", "Promised to lose at most", "Data it could lose", "Loss to trim", "Weak backups",
  "Backups not counted",
]

pub fn spreadsheet(outlook: Outlook) -> Text {
  var writer = csv.Writer.for_people(',')
  writer.write_row(headings)
  for finding in outlook.findings() { writer.write_row(row(outlook, finding)) }

  // Without the byte-order mark, Excel garbles every letter that isn't ASCII.
  "\u{feff}{writer.take_text()}"
}

fn row(outlook: Outlook, finding: Finding) -> List<Text> {
  promise = finding.promise
  [
    outlook.register.departments[promise.department],
    outlook.register.systems[promise.system].name,
    finding.standing.label,
    show(promise.back_within),
    words.ready(finding.ready),
    trim(finding.on_return),
    reason(outlook, finding),
    promise.loss_limit.map(limit => show(limit)) else "",
    words.loss(finding.loss),
    finding.on_loss.map(trim) else "",
    promise.loss_limit.map(limit => weak_backups(outlook, promise.system, limit)) else "",
    promise.loss_limit.map(limit => not_counted(outlook, promise.system, limit)) else "",
  ]
}

fn trim(verdict: Verdict) -> Text {
  if verdict is :broken(_) { words.margin(verdict).1 } else { "" }
}

fn reason(outlook: Outlook, finding: Finding) -> Text {
  id = finding.promise.system
  chain = names(outlook, outlook.slowest_chain(id).reversed(), " > ")
  match finding.ready {
    :exactly(_) => chain
    :unknown(_) => {
      untimed = "No restore time: {names(outlook, outlook.untimed(id), ", ")}"
      if finding.on_return is :broken(_) { "{chain}; {untimed}" } else { untimed }
    }
    :endless =>
      outlook.circles_beneath(id).map(it => "Circle: {names(outlook, it.members, ", ")}").join("; ")
  }
}

fn weak_backups(outlook: Outlook, id: SystemId, limit: Int) -> Text {
  backups(outlook, outlook.weak_backups(id, limit))
}

fn not_counted(outlook: Outlook, id: SystemId, limit: Int) -> Text {
  backups(outlook, words.alphabetical(outlook.register, outlook.not_counted(id, limit)))
}

fn backups(outlook: Outlook, ids: [SystemId]) -> Text {
  ids
    .map(id => {
      it = outlook.register.systems[id]
      "{it.name}{words.backup_after_name(it.backup)}"
    })
    .join(", ")
}

fn names(outlook: Outlook, ids: [SystemId], separator: Str) -> Text {
  ids.map(id => outlook.register.systems[id].name).join(separator)
}
