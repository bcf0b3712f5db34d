// Adds readings to a database, and keeps the mapping and the exception list in step with them.
import ./database { Database }
import ./layout { Layout, Leaf }
import ./learn { Learner, Point }
import ./mapping { Band }
import ./pager { FreePages }
import ./range { everything }
import ./reading { NewReading, Reading }

pub fn add(edit database: Database, edit free: FreePages, batch: [NewReading]) {
  if batch.is_empty() { return }

  first_id = database.manifest.readings.rows() + 1
  readings = List.filled_by(batch.size, at => batch[at].with_id(first_id + at))
  exceptions = database.manifest.mapping.admit(readings)
  database.manifest.readings.update(database.pager, edit free, readings)
  database.manifest.exceptions.update(database.pager, edit free, exceptions)

  layout = layout_of(database)
  if database.manifest.mapping.bands.any(band => is_stale(band, layout)) {
    relearn(edit database, edit free, layout)
  }
}

// Waiting until a band costs a quarter more keeps the work of learning in proportion to the
// inserts.
fn is_stale(band: Band, layout: Layout) -> Bool { 4 * layout.cost_of(band) > 5 * band.learned_cost }

fn layout_of(database: Database) -> Layout {
  leaves = database.manifest.readings.links(database.pager).filter(link => link.is_leaf())
  Layout(leaves.map(link => Leaf { speeds: link.keys, rows: link.rows }))
}

fn relearn(edit database: Database, edit free: FreePages, layout: Layout) {
  var points = List<Point>()
  _ = database.manifest.readings.each_leaf(database.pager, [everything], leaf => {
    for reading in leaf {
      points.push(Point { speed: reading.speed, power: reading.power })
    }
  })

  bands = Learner { layout, weight: 1 }.bands_for(everything, points)
  var learned = database.manifest.mapping.with_bands(everything, bands)
  var exceptions = List<Reading>()
  _ = database.manifest.readings.each_leaf(database.pager, [everything], leaf => {
    exceptions.append(learned.admit(leaf))
  })

  learned.record_costs(everything, band => layout.cost_of(band))
  database.manifest.mapping = learned
  database.manifest.exceptions.update(database.pager, edit free, exceptions, removed: everything)
}
