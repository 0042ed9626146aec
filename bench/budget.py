"""Prints a large university's budget, for timing: python3 bench/budget.py AWARDS"""
import csv
import random
import sys

FACULTIES = {
    "Science": "Physics,Chemistry,Mathematics,Earth Sciences,Astronomy,Statistics,Zoology",
    "Medicine": "Oncology,Neuroscience,Public Health,Surgery,Immunology,Pediatrics,Pharmacology",
    "Engineering": "Civil Engineering,Computer Science,Materials,Electronics,Mechanics,Aerospace",
    "Social Sciences": "Economics,Sociology,Politics,Geography,Anthropology,Psychology",
    "Arts and Humanities": "History,Philosophy,Music,Modern Languages,Classics,English",
    "Business and Law": "Finance,Marketing,Management,Law,Criminology",
    "Education": "Teacher Training,Lifelong Learning,Education Policy",
}

WORDS = """of of of and and in in for for the the with on from across under between towards
    analysis adaptive networks quantum sensors climate change urban rural health learning machine
    models imaging protein structure dynamics early modern medieval policy evidence trial clinical
    cancer cell genome ocean carbon energy storage materials language memory children's society
    migration water soil infrastructure resilience digital archives fellowship doctoral training
    equipment workshop travel sustainable systems theory methods data-driven large-scale novel
    therapies infection brain ageing markets risk justice heritage partnership pilot study""".split()

rng = random.Random(1)
departments = [(faculty, name) for faculty, names in FACULTIES.items() for name in names.split(",")]
sizes = [rng.uniform(1, 5) for _ in departments]
out = csv.writer(sys.stdout, lineterminator="\n")
out.writerow(["Faculty", "Department", "Award", "Amount"])
for faculty, department in rng.choices(departments, sizes, k=int(sys.argv[1])):
    words = rng.choices(WORDS, k=rng.randint(3, 10))
    if rng.random() < 0.05:
        words[0] += ","
    if rng.random() < 0.02:
        words[-1] = rng.choice(["Zürich", "Québec", "Alzheimer’s", "Schrödinger", "CO₂"])
    title = " ".join(words)
    amount = min(100 + rng.lognormvariate(9.5, 2), rng.uniform(3e7, 6e7))
    out.writerow([faculty, department, title[0].upper() + title[1:], f"{amount:.2f}"])
