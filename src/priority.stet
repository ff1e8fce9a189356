// From the least pressing to the most.
pub type Priority = low | normal | high | critical
