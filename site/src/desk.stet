// The case that's open, and all that's worked out from it.
import ./case_file
import ./diagram/layout { Layout }
import ./report/review { review }

pub live case = case_file.example()
pub live gaps = review(@case)
pub live grid = Layout(@case)
