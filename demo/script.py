try:
    import yaml
except ImportError:
    print("it isn't installed")


def main(text):
    return yaml.safe_load(text)


if __name__ == "__main__":
    main(input())
