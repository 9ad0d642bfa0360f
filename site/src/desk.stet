// The case that's open, and all that's worked out from it.
import ./case_file
import ./diagram/layout { Layout }
import ./report/review { Gap, review }

pub live case = case_file.example()
pub live gaps = review(@case)
pub live grid = Layout(@case)

pub type Selection = nothing | gap(number: Int)

pub var selection = Selection.nothing
pub live traced_gap: Gap? = @gaps.first_where(gap => @selection == :gap(gap.number))

pub fn select(chosen: Selection) { @selection = chosen }
