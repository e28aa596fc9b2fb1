#!/usr/bin/env python3
"""Starts the built broker with good and bad settings, and on data that it didn't write."""
import pathlib
import shutil
import subprocess

from harness import Client, expect_silence, launch, run, running, shopper, shut_down

OLD_DATA = pathlib.Path(__file__).resolve().parent / "saved_by_5979715.tar.gz"


def refusal(**settings):
    """Returns the exit code and the standard error of a broker that mustn't start."""
    broker = launch(stderr=subprocess.PIPE, **settings)
    try:
        _, errors = broker.communicate(timeout=60)
    finally:
        broker.kill()
    return broker.returncode, errors.decode()


def test_settings():
    for settings, name in [
        ({"SHOPPER_KEY": None}, "SHOPPER_KEY"),
        ({"SHOPPER_KEY": "k" * 15}, "SHOPPER_KEY"),
        ({"pause": "0s"}, "--pause"),
    ]:
        code, errors = refusal(**settings)
        assert code == 2 and name in errors, (settings, code, errors)

    with running(SHOPPER_KEY="k" * 16) as broker:
        shut_down(broker)


@running(SHOP_TOKENS="web:first-shop-token,till:second-shop-token")
def test_two_tokens_and_two_brokers():
    web, till = Client("SHOP first-shop-token"), Client("SHOP second-shop-token")
    assert Client().ask("SHOP web") == "ERR denied"
    assert web.ask("STOCK coat M red 3 4500") == "OK"
    assert till.ask("STATUS coat M red") == "OK stock=3 wave=0 per_sale=5.0"

    code, errors = refusal(port=0)
    assert code == 3, errors
    assert web.ask("STATUS coat M red") == "OK stock=3 wave=0 per_sale=5.0"


def test_old_data():
    """s1 to s7 watched any coat, and one came in. s1 passed, s6 was told, and s1 took the pass
    back. Then the broker of commit 5979715 was killed."""
    shutil.rmtree("data", ignore_errors=True)
    shutil.unpack_archive(OLD_DATA)
    with running(keep_data=True, pause="876000h"):  # so that its wave is still running
        crowd = [shopper(f"s{n}") for n in range(1, 8)]
        for n, app in enumerate(crowd[:6], 1):
            assert app.line() == f"NOTICE {n} coat M red 4500"
        expect_silence(crowd)

        assert crowd[0].ask("PASS 1") == "OK"
        expect_silence(crowd)
        assert crowd[1].ask("PASS 2") == "OK"
        assert crowd[6].line() == "NOTICE 7 coat M red 4500"


if __name__ == "__main__":
    run(test_settings, test_two_tokens_and_two_brokers, test_old_data)
