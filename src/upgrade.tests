// Starts the server on what an earlier build wrote, before there were lists.
import sql
import server/scenarios
import server/test_db
import ./database { Migrations }
import ./helpers { new_lead }
import ./main

with scenarios

fn with_earlier_database(rows: sql.Sql, scene: fn()) {
  settings: List<Str> = ["TZ=UTC", "ADMIN_NAME=admin", "ADMIN_PASSWORD=password of admin"]
  test_db.run(main.main, Migrations.steps[..22], settings: settings, inserts: [rows], scene)
}

test "each list starts with the names that the points have" {
  points: sql.Sql = """
    insert into point (tag, medium, area)
    values ('A', 'steam', null), ('B', 'steam', 'yard'), ('C', 'stem', 'steam'), ('D', null, null)
    """

  with_earlier_database(points, () => {
    lead = new_lead()
    expect lead.get("/media").json_at("items")
      == `[{"id":1,"name":"steam","point_count":2},{"id":2,"name":"stem","point_count":1}]`
    expect lead.get("/areas").json_at("items")
      == `[{"id":1,"name":"steam","point_count":1},{"id":2,"name":"yard","point_count":1}]`
  })
}
