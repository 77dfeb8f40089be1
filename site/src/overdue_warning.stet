// Warns of each crew that's still checked in past its booked end.
import icons { Icon }
import ../../share/site_time { clock, short_date }
import ../../share/wording { people }
import ../../src/overview { Overdue }
import ./crew_card { address_of }
import ./names { Name }

pub view OverdueWarning(crews: List<Overdue>) {
  if crews.is_empty() { return }

  <div class="overdue-warnings">
    // On a phone, the later ones may have to be scrolled to.
    if crews.size > 1 {
      <strong class="notice danger">"{crews.size} crews are overdue"</strong>
    }
    for crew in crews key crew.key.id {
      <p class="alert danger notice overdue-warning" role="alert">
        <Icon name={icons.triangle_alert}/>
        <span>
          <strong>"Overdue in " <Name text={crew.tomb_name}/> ": "</strong>
          <a href={address_of(crew.key)}>
            <Name text={crew.leader}/> "'s crew in " <Name text={crew.space_name}/>
          </a>
          ", " <span>{people(crew.heads)}</span>
          ", due out at {clock(crew.due)} on {short_date(crew.key.date)}."
        </span>
      </p>
    }
  </div>
}
