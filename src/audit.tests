import random { Rng }
import ./declaration { Backup, Person, Site }
import ./draw/draw { Entrant }
import ./draw/entrants { drawn, person }

fn entrants_of(declarations: Map<Text, Declaration>) -> List<Entrant> {
  declarations.map((id, declared) => Entrant { person: person(id), declared })
}

// Regions and providers have the same names, so that mixing them up would show.
fn random_declaration(edit rng: Rng) -> Declaration {
  backups = List.filled_by(rng.below(4), at => {
    Backup { name: "{at}", size_gb: 1 + rng.below(15), copies: 1 + rng.below(5) }
  })

  site = Site { region: "{rng.below(5)}", provider: "{rng.below(5)}" }
  avoid: List<Person> = [person("{rng.below(12)}")]
  Declaration { offered_gb: rng.below(80), upload_mbps: 1 + rng.below(3), site, avoid, backups }
}

test "season after season, every draw passes the audit" (seed: Int) {
  var rng = random.new(seed), outcome = Map<Text, Placements>()
  for _ in 0..3 {
    var declarations = Map<Text, Declaration>()
    for _ in 0..rng.below(20) {
      declarations["{rng.below(12)}"] = random_declaration(edit rng)
    }

    outcome = drawn(entrants_of(declarations), outcome)
    expect find_fault(declarations, outcome) is none
  }
}

// Draws two copies of Ann's 10 GB, at Bo's and Cy's, and audits them once they've been tampered
// with.
fn fault_after(tamper: fn(edit Map<Text, Declaration>, edit Map<Text, Placements>)) -> Fault? {
  var declarations = Map<Text, Declaration>()
  for id in ["ann", "bo", "cy"] {
    site = Site { region: id, provider: id }
    declarations[id] = Declaration { offered_gb: 20, upload_mbps: 1, site, avoid: [], backups: [] }
  }

  declarations["ann"].backups = [Backup { name: "photos", size_gb: 10 }]
  var outcome = drawn(entrants_of(declarations))
  tamper(edit declarations, edit outcome)
  find_fault(declarations, outcome)
}

test "the audit finds each kind of fault" {
  expect fault_after((_, _) => {}) is none
  expect fault_after((declared, _) => declared["bo"].offered_gb = 9) == :hosts_too_much
  expect fault_after((declared, _) => declared["ann"].offered_gb = 19) == :receives_too_much
  expect fault_after((declared, _) => declared["ann"].avoid = [person("bo")]) == :unwanted_host
  expect fault_after((declared, _) => declared["bo"].avoid = [person("ann")]) == :unwanted_host
  expect fault_after((declared, _) => declared["bo"].site.region = "cy") == :unknown_host
  expect fault_after((declared, _) => declared.retain((id, _) => id != "bo")) == :unknown_host
  expect fault_after((_, outcome) => outcome["ann"].backups = []) == :backups_differ
  expect fault_after((_, outcome) => outcome = Map()) == :backups_differ
  expect fault_after((_, outcome) => outcome["bo"].hosting = []) == :lists_disagree
  expect fault_after((_, outcome) => outcome["ann"].backups[0].replicas = []) == :lists_disagree
}

test "the audit finds two copies that share a region or a provider" {
  site = each(Site { region: "bo", provider: "cy" }, Site { region: "cy", provider: "bo" })
  fault = fault_after((declared, outcome) => {
    declared["cy"].site = site
    outcome["ann"].backups[0].replicas[1].site = site
  })

  expect fault == :shared_region_or_provider
}
