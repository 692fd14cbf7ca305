// What kinds of part there are. A family is the models that do one job, such as 8 TB drives.
import error
import json { Json }
import sql { Row }
import server/db { Page, Tx }
import server/http { SignedIn }
import server/row
import server/row_ids { Id }
import server/verbs { Verbs }
import ./access { Admin, Families, Login, Models }
import ./names { Code, Title }
import ./paging { Paging }
import ./sites { QuotedDays }

pub fn add_routes(edit router: http.Router<Login>) {
  router.read("GET /families", list_families)
  router.change("PUT /families/:family", put_family)
  router.read("GET /models", list_models)
  router.change("PUT /models/:model", put_model)
}

// ## Families

type Percent = Decimal(2)

// The share that the maker expects to fail in a year. It's used until there's a history to go by.
type RatedPercent = Percent where 0.01 <= it <= 100

pub data Family is Json, Row {
  code: Id<Families>,
  name: Text,
  annual_failure_percent: RatedPercent,
  repair_days: QuotedDays,
}

pub fn find_family(edit tx: Tx, family: Code) -> Family {
  tx.one<Family>("select * from {access.families()} where code = {family}")
    else fail error.new(404, "there's no such family", code: "unknown_family")
}

fn list_families(_: SignedIn<Login>, paging: Paging) -> Page<Family> {
  db.page<Family>(access.families(), "code", paging.page())
}

data FamilyDetails is Json {
  name: Title,
  annual_failure_percent: RatedPercent,
  repair_days: QuotedDays,
}

fn put_family(admin: Admin, edit tx: Tx, family: Code, details: FamilyDetails) -> Family {
  row.required(tx.execute_one<Family>("""
    insert into {access.families_for(admin)} (code, name, annual_failure_percent, repair_days)
    values ({family}, {details.name}, {details.annual_failure_percent}, {details.repair_days})
    on conflict (code) do update
    set name = excluded.name, annual_failure_percent = excluded.annual_failure_percent,
      repair_days = excluded.repair_days
    returning *
    """))
}

// ## Models

data Model is Json, Row { code: Id<Models>, name: Text, family: Code }

pub fn family_of(edit tx: Tx, model: Code) -> Code {
  tx.one<Code>("select family from {access.models()} where code = {model}")
    else fail error.new(404, "there's no such model", code: "unknown_model")
}

fn list_models(_: SignedIn<Login>, paging: Paging) -> Page<Model> {
  db.page<Model>(access.models(), "code", paging.page())
}

data ModelDetails is Json { name: Title, family: Code }

// A model stays in its family, since its units' failures are part of that family's history.
fn put_model(admin: Admin, edit tx: Tx, model: Code, details: ModelDetails) -> Model {
  _ = find_family(edit tx, details.family)
  tx.execute_one<Model>("""
    insert into {access.models_for(admin)} (code, name, family)
    values ({model}, {details.name}, {details.family})
    on conflict (code) do update set name = excluded.name where model.family = excluded.family
    returning *
    """)
    else fail error.conflict("that model is in another family", code: "other_family")
}
