"""The Python side of bytecode.stet. It copies out what dis and ast report, and decides nothing."""
import ast
import bisect
import builtins
import dis
import inspect
import io
import platform
import re
import sys
import tokenize
import types
import warnings

from stet import Code, Constant, ExceptionRange, Instruction, Module, Opcode, Rejection, Span

# These do nothing of their own, and would hide that two instructions are neighbors.
PADDING = {"EXTENDED_ARG", "NOP"}
NAMING = {*dis.hasname, *dis.haslocal, *dis.hasfree}
TOO_DEEP = "it's too deeply nested for Python to compile"


def opcode_named(opname):
    name = re.sub("^POP_JUMP_(FORWARD|BACKWARD)", "POP_JUMP", opname).replace("CLASSDEREF", "DEREF").lower()
    return Opcode.__members__.get("copy_top" if name == "copy" else name, Opcode.other)


OPCODES = {opname: opcode_named(opname) for opname in dis.opmap}

# The compiler's warnings are about other things.
warnings.simplefilter("ignore")

# dis prints every constant in decimal, which Python refuses by default for a very long one.
sys.set_int_max_str_digits(0)


def disassemble(source):
    # Each version of Python has its own instructions, and reading another's would give wrong answers.
    if sys.version_info[:2] != (3, 11):
        raise Rejection.wrong_python(platform.python_version())

    try:
        top_level = compile(source, "<source>", "exec", dont_inherit=True, optimize=0)
    except SyntaxError as error:
        raise Rejection.invalid(max(error.lineno or 0, 0) or None, error.msg)
    except ValueError as error:
        raise Rejection.invalid(None, str(error))
    except (RecursionError, MemoryError):
        raise Rejection.invalid(None, TOO_DEEP)

    codes = [top_level]
    for code in codes:
        codes.extend(constant for constant in code.co_consts if isinstance(constant, types.CodeType))
    code_indexes = {id(code): index for index, code in enumerate(codes)}
    converted = [convert_code(code, code_indexes) for code in codes]
    return Module(source_lines(source), converted, dropped_assignments(source, top_level, converted))


def dropped_assignments(source, top_level, codes):
    """The compiler drops code that can't be reached, but keeps its names. Parsing the source again
    is slow, so that's only done if one of those is needed, and nothing else supplies it."""

    def named_by(opcodes, searched):
        return {each.name for code in searched for each in code.instructions if each.opcode in opcodes}

    needed = named_by((Opcode.load_name, Opcode.load_global), codes).difference(vars(builtins))
    needed |= named_by((Opcode.delete_name, Opcode.delete_global), codes[:1])
    missing = needed.intersection(top_level.co_names) - named_by((Opcode.store_name, Opcode.store_global), codes[:1])
    try:
        return sorted(missing.intersection(assigned_names(ast.parse(source)))) if missing else []
    except RecursionError:
        raise Rejection.invalid(None, TOO_DEEP)


def assigned_names(tree):
    nodes = [tree]
    for node in nodes:
        if isinstance(node, (ast.FunctionDef, ast.AsyncFunctionDef, ast.ClassDef)):
            yield node.name
        elif isinstance(node, ast.alias):
            yield node.asname or node.name.partition(".")[0]
        elif isinstance(node, ast.Name) and isinstance(node.ctx, ast.Store):
            yield node.id
        elif not isinstance(node, (ast.Lambda, ast.comprehension)) and not is_only_annotation(node):
            yield getattr(node, "name", None) or getattr(node, "rest", None)  # A clause's or a pattern's.
            nodes.extend(ast.iter_child_nodes(node))


def is_only_annotation(node):
    return isinstance(node, ast.AnnAssign) and node.value is None


def source_lines(source):
    """Decodes and splits as the compiler does. That lets a comment hold bytes that aren't UTF-8."""
    source = source.replace(b"\r\n", b"\n").replace(b"\r", b"\n")
    readable = source.decode("utf-8", "replace").encode()
    encoding, _ = tokenize.detect_encoding(io.BytesIO(readable).readline)
    return source.decode(encoding, "replace" if encoding.startswith("utf-8") else "strict").split("\n")


def convert_code(code, code_indexes):
    listing = dis.Bytecode(code)
    instructions = [instruction for instruction in listing if instruction.opname not in PADDING]
    offsets = [instruction.offset for instruction in instructions]

    def index_at(offset):
        return bisect.bisect_left(offsets, offset)

    targets = {index_at(each.argval) for each in instructions if each.opcode in dis.hasjrel}

    def convert_instruction(index, instruction):
        line, end_line, column, end_column = instruction.positions
        is_constant = instruction.opname in ("LOAD_CONST", "KW_NAMES")
        return Instruction(
            opcode=OPCODES[instruction.opname],
            argument=instruction.arg or 0,
            name=instruction.argval if instruction.opcode in NAMING else "",
            target=index_at(instruction.argval) if instruction.opcode in dis.hasjrel else None,
            is_target=index in targets,
            constant=convert_constant(code.co_consts[instruction.arg], code_indexes) if is_constant else None,
            stack_effect=dis.stack_effect(instruction.opcode, instruction.arg, jump=False),
            jump_effect=dis.stack_effect(instruction.opcode, instruction.arg, jump=True),
            span=Span(line, column, end_line, end_column) if line and column is not None else None,
        )

    named_count = code.co_argcount + code.co_kwonlyargcount
    parameter_count = named_count + (code.co_flags & (inspect.CO_VARARGS | inspect.CO_VARKEYWORDS)).bit_count()
    return Code(
        index=code_indexes[id(code)],
        name=code.co_qualname,
        parameters=list(code.co_varnames[:parameter_count]),
        tuple_parameter=code.co_varnames[named_count] if code.co_flags & inspect.CO_VARARGS else None,
        dict_parameter=code.co_varnames[parameter_count - 1] if code.co_flags & inspect.CO_VARKEYWORDS else None,
        locals=list(dict.fromkeys(code.co_varnames + code.co_cellvars)),
        instructions=[convert_instruction(*each) for each in enumerate(instructions)],
        exception_ranges=[
            ExceptionRange(
                start=index_at(entry.start),
                end=index_at(entry.end),
                handler=index_at(entry.target),
                depth=entry.depth + entry.lasti + 1,  # Python pushes the exception, and maybe its place.
            )
            for entry in listing.exception_entries
        ],
    )


def convert_constant(value, code_indexes, is_item=False):
    if value is None:
        return Constant.null
    if isinstance(value, bool):
        return Constant.boolean(value)
    if isinstance(value, (int, str, bytes)):
        return Constant.literal(hex(value) if isinstance(value, int) else ascii(value), bool(value))
    if isinstance(value, (tuple, frozenset)) and not is_item:
        return Constant.tuple([convert_constant(item, code_indexes, is_item=True) for item in value])
    if isinstance(value, types.CodeType):
        return Constant.code(code_indexes[id(value)])
    return Constant.opaque(bool(value))
