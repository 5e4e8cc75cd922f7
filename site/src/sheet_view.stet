// How a test sheet and its signatures are drawn.
import icons { Icon }
import locale
import ../../share/builds { Builds, Catalog }
import ../../share/sheets { Mark, Sheet, Step }
import ../../share/sides { Side }
import ../../src/pairings { Line }

pub view Marks(sheet: Sheet, catalog: Catalog, differs_from: Sheet? = none) {
  <TestedBuilds builds={sheet.builds} catalog={catalog} differs_from={differs_from?.builds}/>
  <ol class="marks">
    for step in Step.all {
      mark = sheet.mark(step)
      <li
        class="mark-{mark.name}"
        class.differs={differs_from is some(other) and other.mark(step) != mark}
      >
        <span>{step.label}</span>
        <b><MarkIcon mark={mark}/>{mark.label}</b>
      </li>
    }
  </ol>
  if not sheet.notes.is_blank() { <p class="notes whole">{sheet.notes}</p> }
}

pub view TestedBuilds(builds: Builds, catalog: Catalog, differs_from: Builds? = none) {
  <ul class="builds whole">
    for side in Side.all {
      <li class.differs={differs_from is some(other) and other.of(side) != builds.of(side)}>
        <b>{catalog.pair.machine(side)}</b>" {catalog.named(builds, side).label()}"
      </li>
    }
  </ul>
}

pub view MarkIcon(mark: Mark) {
  match mark {
    :passed => <Icon name={icons.check}/>
    :failed => <Icon name={icons.x}/>
    :not_reached => <Icon name={icons.minus}/>
  }
}

pub fn capacity(line: Line) -> Text {
  if line.side is some(side) { "for the {side.name}" } else { "referee" }
}

pub view Signature(line: Line) {
  <p class="signature whole">
    <b>{line.name}</b>
    <small>"{capacity(line)}, {locale.date_time(line.at)}"</small>
  </p>
}

pub view History(lines: List<Line>, catalog: Catalog) {
  <ol class="history whole">
    for line in lines {
      <li>
        <b>{headline(line)}</b>
        <small>"{line.name}, {capacity(line)}, {locale.date_time(line.at)}"</small>
        match line.act {
          :submitted(sheet) | :disputed(sheet) | :ruled(sheet) => <Marks
            sheet={sheet}
            catalog={catalog}
          />
          :asked_for_retest(text) | :voided(text) => <p class="notes whole">{text}</p>
          else => {}
        }
      </li>
    }
  </ol>
}

fn headline(line: Line) -> Text {
  match line.act {
    :submitted(_) => "Submitted a result"
    :disputed(_) => "Disputed it"
    :confirmed(version) => "Confirmed the result in entry {version + 1}"
    :withdrew => "Withdrew their version"
    :called_referee => "Called a referee"
    :asked_for_retest(_) => "Asked for a retest"
    :canceled_retest => "Canceled the retest"
    :ruled(_) => "Ruled"
    :voided(_) => "Voided the test"
  }
}
