"""Times builds on a large university's budget: python3 bench/time.py PROGRAM...

The builds take turns. The budgets and the outputs are kept in tmp/bench. The peak of memory is
never reported as less than this script's own, which is about 14 MB."""
import os
import statistics
import subprocess
import sys
import time

LOADS = [(20_000, 3840, 2160, 50), (1_000_000, 15_360, 8640, 5), (30, 640, 360, 50)]

os.makedirs("tmp/bench", exist_ok=True)
for awards, width, height, runs in LOADS:
    budget = f"tmp/bench/{awards}.csv"
    if not os.path.exists(budget):
        with open(budget, "w") as file:
            subprocess.run([sys.executable, "bench/budget.py", str(awards)], stdout=file, check=True)

    results = {program: [] for program in sys.argv[1:]}
    for _ in range(1 + runs):
        for number, program in enumerate(results):
            out = f"tmp/bench/{awards}-{number}"
            options = f"{budget} -o {out}.png --index {out}.csv --width {width} --height {height}"
            start = time.perf_counter()
            _, status, usage = os.wait4(os.posix_spawn(program, [program, *options.split()], os.environ), 0)
            assert status == 0
            results[program].append(
                (time.perf_counter() - start, usage.ru_utime + usage.ru_stime, usage.ru_maxrss))

    print(f"{awards:,} awards at {width} by {height}, the median of {runs} runs that replace their files")
    for program, measured in results.items():
        wall, cpu, peak = map(statistics.median, zip(*measured[1:]))
        print(f"  {program}: {wall * 1000:.1f} ms, {cpu * 1000:.1f} ms of CPU, {peak / 1024:.0f} MB")
