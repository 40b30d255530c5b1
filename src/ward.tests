// The people in most scenes, and short ways for them to do the usual things.
import calls { Seen }
import server/scenarios { TestClient }
import ../share/dates { date }
import ../share/instructions { Instruction }
import ./drafting
import ./drafts { DraftPage, Version }
import ./people { invited }
import ./records { Details, Title }

pub data Ward { drafter: TestClient, officer: TestClient, architect: TestClient }

pub fn empty_ward() -> Ward {
  Ward {
    drafter: invited("daichi", :drafter).0,
    officer: invited("lena", :legal_officer).0,
    architect: invited("aoi").0,
  }
}

pub fn details(title: Title, starts_on: Str) -> Details {
  Details { title, purpose: "", starts_on: date(starts_on) }
}

// Returns the new draft's id.
pub fn Ward.draft(self, title: Title, starts_on: Str, instructions: List<Instruction>) -> Text {
  id = @drafter.send(Server.drafting.start(details(title, starts_on)))
  @drafter.send(Server.drafting.add_instructions(id, instructions))
  id
}

pub fn Ward.page(self, id: Str) -> DraftPage { @drafter.send(Server.drafts.one(id)) }

pub fn Ward.seen(self, id: Str) -> Seen<Version> { Seen.of(@page(id).version) }
