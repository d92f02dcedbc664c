#!/usr/bin/env python3
"""Plays seven made-up solvers in the current folder, and writes their watch list, night.json.

Each log gets 120 passes at once, and then four a second until its solver ends, within five minutes.
"""
import json
import math
import random
import time

HEAD_START = 120
LAST_PASS = 1200


def noisy(value, decades=0.04):
    return value * 10 ** random.gauss(0, decades)


def wave(n, period):
    return math.sin(2 * math.pi * n / period)


def bracket(n):  # converges, and soon settles
    return noisy(0.8 * 0.935**n), noisy(0.1 * 0.945**n), 182.4 - 60 * 0.95**n


def flange(n):  # has settled already
    return noisy(0.85**n), noisy(0.3 * 0.87**n), 96.1 + 40 * 0.8**n


def gasket(n):  # stalls
    return noisy(2e-3 + 0.88**n), noisy(0.2 * 0.93**n), 41.0 + 9 * 0.9**n


def hinge(n):  # runs away, until it's tried again
    return noisy(0.9**n + 1e-7 * 1.12**n), noisy(0.1 * 0.9**n + 1e-8 * 1.12**n), 310 + 1e-4 * 1.12**n


def manifold(n):  # converges slowly, with a swing
    return noisy(0.988**n * 10 ** (0.3 * wave(n, 14))), noisy(0.2 * 0.985**n), 1520 + 400 * 0.98**n


def valve(n):  # sheds vortices
    swing = 10 ** (0.5 * wave(n, 18))
    return noisy(0.8**n + 3e-3 * swing), noisy(0.1 * 0.8**n + 2e-4 * swing), 840 + 30 * wave(n, 18)


def diffuser(n):  # has small errors, but its answer keeps drifting
    return noisy(0.85**n + 2e-6), noisy(0.1 * 0.85**n + 4e-7), 600 + 0.9 * n


STRESS = {"limits": {"force": 1e-6, "moment": 1e-5}, "answer": "stress", "within": 0.05}
FLOW = {"limits": {"mass": 1e-5, "momentum": 1e-5}, "answer": "head_loss", "within_percent": 0.1}
RUNS = [(model, STRESS) for model in (bracket, flange, gasket, hinge)]
RUNS += [(model, FLOW) for model in (manifold, valve, diffuser)]


def line(model, criteria, n):
    announcement = ""
    if model is hinge and n > 200:
        announcement = "*** Restarting with a smaller step ***\n" if n == 201 else ""
        model, n = bracket, n - 200
    names = [*criteria["limits"], criteria["answer"]]
    readings = " ".join(f"{name}={value:.6e}" for name, value in zip(names, model(n)))
    return f"{announcement}pass {n} {readings}\n"


def main():
    random.seed(1)
    logs = [open(f"{model.__name__}.log", "w", buffering=1) for model, _ in RUNS]
    with open("night.json", "w") as file:
        entries = [
            {"name": model.__name__, "log": log.name, **criteria}
            for (model, criteria), log in zip(RUNS, logs)
        ]
        json.dump(entries, file, indent=2)

    for n in range(1, LAST_PASS + 1):
        for (model, criteria), log in zip(RUNS, logs):
            log.write(line(model, criteria, n))
        if n >= HEAD_START:
            time.sleep(0.25)


if __name__ == "__main__":
    main()
