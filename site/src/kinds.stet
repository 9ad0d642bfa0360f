import icons { Icon }
import ./rules/step { Kind }

pub view KindIcon(kind: Kind) {
  <Icon name={drawing(kind)}/>
}

table drawing(kind: Kind) -> icons.Drawing {
  :seizure  => icons.tag
  :portion  => icons.git_branch
  :transfer => icons.arrow_right_left
  :sampling => icons.scissors
  :lab_test => icons.flask_conical
}
