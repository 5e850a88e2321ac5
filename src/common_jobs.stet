// A list of job types for a coordinator to start from, by field.
import ./state { Label }

pub const by_field: List<(Label, List<Label>)> = [
  ("Business", ["Accountant", "Consultant", "Operations manager", "Project manager", "Recruiter"]),
  ("Design and media", ["Graphic designer", "Journalist", "UX designer", "UX researcher"]),
  ("Education and research", ["Lecturer", "Research scientist", "Teacher", "Trainer"]),
  ("Health", ["Clinical researcher", "Doctor", "Nurse", "Pharmacist"]),
  ("Law and government", ["Civil servant", "Lawyer", "Policy adviser"]),
  ("On your own", ["Career break", "Founder", "Freelancer", "Student"]),
  ("Sales and marketing", ["Account manager", "Customer support", "Marketer"]),
  ("Technology", ["Data analyst", "Data scientist", "Product manager", "Software engineer"]),
]
