"""What Python's standard library has in 3.11, 3.12 or 3.13, by the package that holds it at any depth."""
import ast

from reader.meanings import last_word

# The classes that have a finalizer. test/inherited.py finds any `__del__` that's missing here.
FINALIZING_CLASSES = {
    "_android_support": "BinaryLogStream TextLogStream",
    "_asyncio": "Future Task",
    "_compression": "BaseStream DecompressReader",
    "_io": """
        BufferedRWPair BufferedRandom BufferedReader BufferedWriter BytesIO FileIO StringIO TextIOWrapper
        _BufferedIOBase _IOBase _RawIOBase _TextIOBase
    """,
    "_pyio": """
        BufferedIOBase BufferedRWPair BufferedRandom BufferedReader BufferedWriter BytesIO FileIO IOBase RawIOBase
        StringIO TextIOBase TextIOWrapper _BufferedIOMixin
    """,
    "_socket": "SocketType socket",
    "_sqlite3": "Connection",
    "aifc": "Aifc_write",
    "asyncio": """
        BaseEventLoop BaseProactorEventLoop BaseSelectorEventLoop BaseSubprocessTransport EventLoop Future
        IocpProactor ProactorEventLoop SelectorEventLoop StreamReaderProtocol StreamWriter Task ThreadedChildWatcher
        _CFuture _CTask _GatheringFuture _ProactorBasePipeTransport _ProactorBaseWritePipeTransport
        _ProactorDatagramTransport _ProactorDuplexPipeTransport _ProactorReadPipeTransport _ProactorSocketTransport
        _ProactorWritePipeTransport _PyFuture _PyTask _SSLProtocolTransport _SelectorDatagramTransport
        _SelectorSocketTransport _SelectorTransport _UnixReadPipeTransport _UnixSelectorEventLoop
        _UnixSubprocessTransport _UnixWritePipeTransport
    """,
    "asyncore": "file_wrapper",
    "bz2": "BZ2File",
    "cgi": "BytesIO FieldStorage StringIO TextIOWrapper",
    "csv": "StringIO",
    "ctypes": "Popen",
    "dbm": "_Database",
    "doctest": "StringIO _SpoofOut",
    "email": "BytesIO StringIO TextIOWrapper",
    "encodings": "BytesIO",
    "fileinput": "FileInput",
    "ftplib": "_SSLSocket",
    "gzip": "GzipFile _GzipReader _WriteBufferStream",
    "http": "HTTPResponse",
    "importlib": "TextIOWrapper",
    "io": """
        BufferedIOBase BufferedRWPair BufferedRandom BufferedReader BufferedWriter BytesIO FileIO IOBase RawIOBase
        StringIO TextIOBase TextIOWrapper
    """,
    "lzma": "LZMAFile",
    "multiprocessing": """
        Connection Pool SharedMemory SharedMemoryManager ThreadPool _ConnectionBase _SharedMemoryTracker
    """,
    "plistlib": "BytesIO",
    "pprint": "_StringIO",
    "shelve": "BsdDbShelf BytesIO DbfilenameShelf Shelf",
    "shlex": "StringIO",
    "socket": "SocketIO SocketType socket",
    "socketserver": "BufferedIOBase _SocketWriter",
    "sqlite3": "Connection",
    "ssl": "SSLSocket socket",
    "subprocess": "Popen",
    "sunau": "Au_read Au_write",
    "tarfile": "ExFileObject _Stream",
    "telnetlib": "Telnet",
    "tempfile": "SpooledTemporaryFile TemporaryDirectory _TemporaryFileCloser",
    "threading": "_DeleteDummyThreadOnDel",
    "tkinter": "BitmapImage BooleanVar DndHandler DoubleVar Font Image IntVar PhotoImage StringVar Variable",
    "tokenize": "TextIOWrapper",
    "unittest": "IsolatedAsyncioTestCase",
    "urllib": "FancyURLopener URLopener",
    "wave": "Wave_read Wave_write",
    "wsgiref": "IteratorWrapper",
    "xdrlib": "BytesIO",
    "xml": "_ListDataStream",
    "xmlrpc": "BytesIO GzipDecodedResponse",
    "zipfile": "CompleteDirs FastLookup PyZipFile ZipExtFile ZipFile _ZipWriteFile",
}

# A loader is a function, a class or a method that loads a script, other than as a plain import would.
# These packages are for finding and loading modules, so whoever is handed one is taken to use a loader.
PACKAGES_FOR_LOADING = {
    "imp": "load_compiled load_module load_package load_source",
    "importlib": """
        EntryPoint LazyLoader SourceFileLoader entry_points exec_module load_module module_from_spec
        spec_from_file_location
    """,
    "pkgutil": "exec_module load_module resolve_name walk_packages",
    "pydoc": "importfile locate resolve safeimport",
    "runpy": "run_module run_path",
    "zipimport": "zipimporter",
}

# The rest have other jobs, and are handed around for those, so only a mention of their loaders counts.
LOADERS = PACKAGES_FOR_LOADING | {
    "bdb": "Bdb",
    "cProfile": "runctx",
    "code": "InteractiveConsole InteractiveInterpreter interact",
    "logging": "BaseConfigurator",
    "pickle": "find_class",
    "profile": "runctx",
    "trace": "Trace",
    "unittest": "discover loadTestsFromName loadTestsFromNames patch",
}

LISTED_PACKAGES = {*FINALIZING_CLASSES, *LOADERS}

# These lead to importlib's loaders with no import of it.
IMPORT_MACHINERY = {"__loader__", "__spec__", "meta_path", "path_hooks", "path_importer_cache"}


def packages_in_reach(meanings):
    """Returns the listed packages that a script imports, or may get from another, as in `kit.runpy.run_path`."""
    paths = {meaning for found in meanings.found.values() for meaning in found}
    for alias in [*meanings.aliases, *meanings.star_imports]:
        match meanings.scopes.parent_of[alias]:
            case ast.Import():
                paths.add(alias.name)
            case ast.ImportFrom(module=module, level=0):
                paths.add(module)
    attributes = {node.attr for node in meanings.scopes.scope_of if isinstance(node, ast.Attribute)}
    if IMPORT_MACHINERY & {*attributes, *map(last_word, {*paths, *meanings.aliases.values()})}:
        paths.add("importlib")
    return {path.partition(".")[0] for path in paths} & LISTED_PACKAGES


def offered_by(packages, table):
    return {name for package in packages for name in table.get(package, "").split()}


def hands_on_loaders(packages, whole_modules):
    """Whoever is handed a module that has loaders can take one by a name that it computes."""
    modules = packages & PACKAGES_FOR_LOADING.keys()
    if "importlib" in modules:  # Its loaders are in submodules, and it counts as a tool's module itself.
        modules = (modules - {"importlib"}) | {"machinery", "util"}
    return bool(whole_modules & modules)
