// Why a question's holder can't sign in, as staff are told it.
import ../../src/people { Obstacle, ShutOut }
import ../../src/questions { Summary }

pub fn obstacle_to(question: Summary, shut_out: [ShutOut]) -> Obstacle? {
  shut_out.first_where(account => account.id == question.turn.holder?.id)?.obstacle
}

pub view ObstacleBadge(obstacle: Obstacle) {
  <span class="badge {if obstacle is :no_account { "warning" } else { "danger" }}">
    match obstacle {
      :no_account => "Ask in person"
      :not_accepted => "Hasn't accepted their invitation"
      :disabled => "Account disabled"
    }
  </span>
}
