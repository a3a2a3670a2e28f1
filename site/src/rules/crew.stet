// The technicians, and the teams that they're put in for a day.

// Nobody works on a turbine alone.
pub const min_team_size = 2

pub table Skill | label: Str {
  mechanical    | "Mechanical"
  gearbox       | "Gearbox"
  hydraulics    | "Hydraulics"
  high_voltage  | "High voltage"
  rope_access   | "Rope access"
}

pub table Team | label: Str {
  alpha        | "Alpha"
  bravo        | "Bravo"
  charlie      | "Charlie"
  delta        | "Delta"
}

pub table Technician | label: Str     | usual_team: Team | skills: [Skill] {
  ingrid             | "Ingrid Moe"   | :alpha           | [:gearbox, :mechanical]
  callum             | "Callum Reid"  | :alpha           | [:mechanical]
  femi               | "Femi Adeyemi" | :alpha           | [:hydraulics]
  priya              | "Priya Nair"   | :bravo           | [:high_voltage]
  tomasz             | "Tomasz Wrona" | :bravo           | [:high_voltage, :mechanical]
  erin               | "Erin Doyle"   | :bravo           | [:mechanical]
  sanne              | "Sanne de Wit" | :charlie         | [:rope_access]
  mateo              | "Mateo Ruiz"   | :charlie         | [:rope_access, :mechanical]
  owen               | "Owen Pryce"   | :charlie         | [:mechanical]
  hana               | "Hana Sato"    | :delta           | [:hydraulics, :mechanical]
  lars               | "Lars Bech"    | :delta           | [:gearbox]
  yusuf              | "Yusuf Kaya"   | :delta           | [:mechanical]
}

pub fn Technician.first_name(self) -> Text { @label.cut(' ').0 }

pub fn Technician.skills_text(self) -> Text { @skills.map(skill => skill.label).join(", ") }

// There's one entry for each technician, so nobody can be in two teams. Someone who has no team
// stays ashore.
pub data Roster { teams: List<Team?> } where teams.size == Technician.all.size

pub fn Roster.usual() -> Roster {
  Roster { teams: Technician.all.map(person => some(person.usual_team)) }
}

pub fn Roster.team_of(self, person: Technician) -> Team? { @teams[Int(person)] }

pub fn Roster.assign(edit self, person: Technician, team: Team?) {
  claim every other: Technician {
    @team_of(other) == if other == person { team } else { old @team_of(other) }
  }

  @teams[Int(person)] = team
}

pub fn Roster.members(self, team: Team?) -> List<Technician> {
  claim result.size == Technician.all.count(person => @team_of(person) == team)

  Technician.all.filter(person => @team_of(person) == team)
}

pub fn Roster.has_skill(self, team: Team, skill: Skill) -> Bool {
  claim result == any person: Technician { @team_of(person) == team and person.skills.has(skill) }

  @members(team).any(person => person.skills.has(skill))
}
