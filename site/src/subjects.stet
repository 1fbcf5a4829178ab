// How a subject is shown, so that it looks the same on every screen.
import icons { Icon }
import ../../share/subject { Subject }

pub view SubjectIcon(subject: Subject) {
  <span class="subject-icon subject-{subject.name}">
    match subject {
      :spending => <Icon name={icons.wallet}/>
      :outings => <Icon name={icons.trees}/>
      :visitors => <Icon name={icons.door_open}/>
    }
  </span>
}
