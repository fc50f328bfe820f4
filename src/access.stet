// Who may do what. Exports ask these functions, and don't test the user themselves.
import server/backend { User }
import ../share/office { Office }
import ./roles
import ./state { State }

// What the page needs to know to offer someone the right screens.
pub data Viewer { name: Text, offices: List<Office>, is_admin: Bool }

pub fn viewer(db: State, user: User) -> Viewer {
  Viewer {
    name: db.name_of(user.id),
    offices: Office.all.filter(office => db.holds(user.id, office)),
    is_admin: roles.with_rank(user.role) is :admin,
  }
}
