// A table of every plan, for a seller who would rather use up a different box.
import fields { Fields }
import extra/data_table { column }
import ./desk
import ./measures { Usd, dollars }
import ./plans { Plan }
import ./profit { Sale }

// `rank` is the plan's place in the list of options.
data Row { rank: Int, boxes: Text, services: Text, postage: Usd, materials: Usd, kept: Usd }
pub Row is Fields

fn row_for(plan: Plan, rank: Int, sale: Sale) -> Row {
  postage = plan.parcels().sum(parcel => parcel.quote.postage)
  Row {
    rank,
    boxes: plan.title(),
    services: plan.service_names(),
    postage,
    materials: plan.cost() - postage,
    kept: sale.kept(plan),
  }
}

pub view AllPlans() {
  live rows =
    List.filled_by(desk.options.size, rank => row_for(desk.options[rank], rank, desk.sale))
  live columns = [
    column("boxes", "Boxes", cell_class: "wrap"),
    column("services", "Sent by", cell_class: "wrap"),
    column("postage", "Postage"),
    column("materials", "Materials"),
    column("kept", "You keep"),
  ]
  live table = data_table.table(@rows, row => "{row.rank}", @columns)

  <details class="all-plans">
    <summary>"Compare all {@rows.size} ways to send it"</summary>
    <data_table.Table table={@table} label="Ways to send it">
      view cell(row, field) {
        match field {
          "services" => "{row.services}"
          "postage" => "{dollars(row.postage)}"
          "materials" => "{dollars(row.materials)}"
          "kept" => "{dollars(row.kept)}"
          else => if desk.options.get(row.rank) is some(plan) { <Choose plan={plan}/> }
        }
      }
    </data_table.Table>
    if @table.page_count > 1 { <data_table.Footer table={@table}/> }
  </details>
}

view Choose(plan: Plan) {
  <button class="link" on.click={desk.choose(plan.id())}>{plan.title()}</button>
  if desk.chosen?.id() == plan.id() { " " <span class="badge primary">"Shown"</span> }
}
