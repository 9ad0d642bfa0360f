// The case that's open, and all that's worked out from it.
import ./case_file
import ./report/review { review }

pub live case = case_file.example()
pub live gaps = review(@case)
