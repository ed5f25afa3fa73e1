"""Starts the built server, calls its routes and waits for its replies, for the scripts in test/ and slow/."""
import contextlib, datetime, http.client, json, os, pathlib, subprocess, time, urllib.parse

EDITOR, SITE = "editor-token-for-tests", "site-token-for-tests"
JAPAN = datetime.timezone(datetime.timedelta(hours=9))
NOW = datetime.datetime.now(JAPAN)


@contextlib.contextmanager
def server(**settings):
    settings |= {"EDITOR_TOKENS": f"aiko:{EDITOR}", "SITE_TOKENS": f"web:{SITE}"}
    process = subprocess.Popen([os.environ["PROGRAM"]], env=os.environ | settings, stdout=subprocess.PIPE)
    try:
        assert b"ready" in process.stdout.readline()
        yield process
    finally:
        process.kill()
        process.wait()


def check_peak_memory(process, limit_mb):
    status = pathlib.Path(f"/proc/{process.pid}/status").read_text()
    peak = int(status.split("VmHWM:")[1].split()[0]) // 1024
    print(f"peak memory: {peak} MB", flush=True)
    assert peak <= limit_mb


@contextlib.contextmanager
def step(name):
    started = time.monotonic()
    yield
    print(f"{name}: {time.monotonic() - started:.1f} s", flush=True)


def call(method, path, token=None, body=None):
    connection = http.client.HTTPConnection("127.0.0.1", int(os.environ["PORT"]), timeout=60)
    with contextlib.closing(connection):
        headers = {"content-type": "application/json"}
        if token:
            headers["authorization"] = f"Bearer {token}"
        connection.request(method, path, None if body is None else json.dumps(body), headers)
        response = connection.getresponse()
        text = response.read()
        assert response.status < 300, (method, response.status, text)
        return json.loads(text) if text else None


def put_term(name, spellings=()):
    body = {"kind": "dish", "spellings": list(spellings)}
    call("PUT", "/terms/" + urllib.parse.quote(name, safe=""), EDITOR, body)


def moment(days_ago):
    return (NOW - datetime.timedelta(days=days_ago)).isoformat()


def searches(phrase, group, count, days_ago=0):
    """Returns one search for the phrase by each of `count` sessions, which are named after `group`."""
    return [{"session": f"{group}{i}", "phrase": phrase, "at": moment(days_ago)} for i in range(count)]


def post(batch):
    for start in range(0, len(batch), 1000):
        assert call("POST", "/searches", SITE, {"searches": batch[start:start + 1000]})["rejected"] == []


def trends():
    return call("GET", "/trends")


def suggestions():
    return call("GET", "/suggestions", EDITOR)


def rising_terms(reply):
    """Returns the sessions of each rising term in a reply from `trends`."""
    return {item["term"]: item["sessions"] for item in reply["rising"]}


def suggested_words(reply):
    """Returns the sessions of each word in a reply from `suggestions`."""
    return {item["word"]: item["sessions"] for name in ["rising", "seasonal", "common"] for item in reply[name]}


def rising_counts_for(reply):
    """Returns the terms that each rising word counts for, in a reply from `suggestions`."""
    return {item["word"]: item["counts_for"] for item in reply["rising"]}


def wait_for(read, test, limit=300):
    """Returns the first reply from `read` that passes the test, which has to come within `limit` seconds."""
    deadline = time.monotonic() + limit
    while not test(reply := read()):
        assert time.monotonic() < deadline, f"the {read.__name__} took over {limit:.0f} s: {str(reply)[:1000]}"
        time.sleep(0.1)
    return reply


def follows(change, is_listed, is_suggested, lists_limit, limit):
    """Waits for a change to reach the lists and then the suggestions. Both limits count from now."""
    started = time.monotonic()
    wait_for(trends, is_listed, lists_limit)
    listed = time.monotonic() - started
    wait_for(suggestions, is_suggested, limit - listed)
    print(f"{change}: lists in {listed:.1f} s, suggestions in {time.monotonic() - started:.1f} s", flush=True)


def follows_posts(after, sessions, lists_limit=60, limit=60):
    """Posts a burst for the term 麻辣湯 and the word 冰粉, which has to be larger than any before it."""
    post(searches("麻辣湯 冰粉", "fan", sessions))
    follows(f"a post after {after}", lambda it: rising_terms(it).get("麻辣湯") == sessions,
            lambda it: suggested_words(it).get("冰粉") == sessions, lists_limit, limit)
