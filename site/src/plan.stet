// The plan that the page is showing.
import ./sample { sample_desk }

pub var desk = sample_desk()
