# Writes large valleys for the scripts beside it, and runs the built program on them.
import os
import resource
import subprocess

# The limit is on processor time, so a busy machine doesn't matter.
limit_in_seconds = 40


# The top of a roof's file. The place is a latitude and a longitude.
def roof(name, place, homes=1, gateway="no"):
    latitude, longitude = place
    return f"roof: {name}\nlatitude: {latitude:.7f}\nlongitude: {longitude:.7f}\nhomes: {homes}\ngateway: {gateway}\n"


def radio(name, direction, megahertz, partners=(), beam=20, power=20):
    settings = f"radio: {name}\ndirection: {direction}\nbeam: {beam}\nchannel: {megahertz} MHz\npower: {power}\n"
    return settings + "".join(f"partner: {partner}\n" for partner in partners)


def limit_time():
    resource.setrlimit(resource.RLIMIT_CORE, (0, 0))
    resource.setrlimit(resource.RLIMIT_CPU, (limit_in_seconds, limit_in_seconds))


def write_folder(folder, files):
    os.mkdir(folder)
    for at, text in enumerate(files):
        with open(f"{folder}/{at}.roof", "w") as file:
            file.write(text)


# Returns what the program printed, once it has ended in time and with this exit code.
def report_on(folder, *options, exit_code):
    command = [os.environ["PROGRAM"], folder, *options]
    run = subprocess.run(command, capture_output=True, text=True, preexec_fn=limit_time, timeout=300)
    assert run.returncode >= 0, f"{folder}: stopped by signal {-run.returncode}, so probably out of time"
    assert run.returncode == exit_code, f"{folder}: {run.stderr}"
    return run.stdout
